// Clients who send too much, read too little or come in crowds.
import tasks
import server/scenarios { checkpoint, close, wait, write_bytes }
import ./helpers {
  backward, connect, fill_plan, join, pipe_in, receive, resume_line, reveal_plans, seat_both, send,
  send_last, shuttle, with_schedule, with_server,
}

with scenarios

// Not reading

test "a planner who is dropped for not reading keeps the seat and the plan" {
  with_server(() => {
    resume = seat_both().ann
    _ = send("ann", "add A 1 3 9\n")
    _ = write_bytes("ann", "help\n".repeat(5000), 0s)
    wait(28s)
    expect receive("bo") == ""
    wait(2s)
    expect receive("bo") == "* ann is away, and has 10 minutes to come back\n"

    connect("laptop")
    expect send("laptop", "{resume}plan\n").contains("Pairing A is accepted.")
  })
}

// Each client puts 80 bytes of news in the seated planner's way. They come 20 at a time.
fn join_and_quit(client_count: Int) {
  _ = tasks.map_index(20, i => {
    for _ in 0..client_count / 20 {
      _ = write_bytes("visitor{i}", "join abcdefghijklmnop\nquit\n", 0s)
      close("visitor{i}")
    }
  })
}

test "a planner whom news puts 2 MiB behind is dropped, and keeps the plan" {
  with_server(() => {
    resume = resume_line(join("ann"))
    _ = send("ann", "add A 1 3 9\n")
    since = checkpoint()
    _ = write_bytes("ann", "help\n".repeat(12_000), 0s)
    join_and_quit(12_000)
    expect send_last("bo", "join bo\nquit\n").contains("Your rival is ann.")
    join_and_quit(2000)
    expect send_last("cy", "join cy\nquit\n").contains("Your rival, ann, is away.")

    // It wasn't the 30 seconds without reading that did it.
    expect checkpoint().at - since.at < 20_000
    expect send("laptop", "{resume}plan\n").contains("Pairing A is accepted.")
  })
}

// Crowds

test "a crowd of silent clients pushes out its oldest, and never a planner" {
  with_server(() => {
    _ = seat_both()
    for i in 0..=32 { connect("visitor{i}") }
    expect send_last("visitor0", "") == "* too many clients are waiting\n"
    expect send("visitor1", "plan\n").starts_with("error: you need a seat")
    expect send("ann", "plan\n") == "You have no pairings.\n"
  })
}

// These commands get more replies than a simulated connection holds, so some wait in the server.
fn backlog() -> Text { "help\n".repeat(100) }

test "clients who quit without reading their replies don't keep a planner out" {
  with_server(() => {
    resume = resume_line(join("ann"))
    close("ann")
    for i in 0..130 { _ = write_bytes("visitor{i}", "{backlog()}quit\n", 0s) }
    expect send("ann", resume).contains("Welcome back, ann.")
  })
}

// The last thing that a client sends, before it goes silent and stops reading.
table LastWords | line: Str {
  nothing       | ""
  half_a_line   | "join"
  quit          | "quit\n"
  join_and_quit | "join cy\nquit\n"
  wrong_key     | "resume 0\n"
  http          | "GET / HTTP/1.1\n"
}

data Stranger { has_backlog: Bool, last_words: LastWords }
type Strangers = List<Stranger> where 1 <= it.size <= 3

test "whatever a crowd does, a planner gets back in at once" (kinds: Strangers) {
  with_server(() => {
    resume = resume_line(join("ann"))
    _ = send("ann", "add A 1 3 9\n")
    close("ann")
    for i in 0..140 {
      kind = kinds[i % kinds.size]
      commands = if kind.has_backlog { backlog() } else { "" }
      _ = write_bytes("visitor{i}", "{commands}{kind.last_words.line}", 0s)
    }

    expect send("ann", "{resume}plan\n").contains("Pairing A is accepted.")
  })
}

// Floods of commands

test "a planner comes back in time, though her rival has just flooded and hung up" {
  with_schedule(shuttle(99), [], () => {
    resume = seat_both().ann
    fill_plan("bo", backward(99))
    _ = send("ann", "add A 1 2\n")
    close("ann")

    wait(565s)
    _ = write_bytes("bo", "plan\n".repeat(13_000), 0s)
    wait(500ms)
    close("bo")
    wait(4500ms)
    connect("ann")
    expect send("ann", resume).starts_with("Welcome back, ann.")
    expect send("ann", "plan\n").starts_with("Pairing A is accepted.")
    wait(10s)
    expect join("cy") == "error: both seats are taken\n"
  })
}

table Filler | line: Str {
  plan       | "plan\n"
  legs       | "legs\n"
  help       | "help\n"
  rules      | "rules\n"
  move       | "move A 1 1\n"
}

type Kilobytes = Int where 0 <= it <= 800
type Fillers = List<(Filler, Kilobytes)> where 1 <= it.size <= 3

// The script adds legs 1 to 6 to pairing Z, so Z shows how far it got. Before each come commands
// with that many kilobytes of replies.
test "a script whose sender hangs up runs in order for 1 MiB of replies, and not much more" (
  fillers: Fillers,
  lingers: Bool,
) {
  with_server(() => {
    resume = resume_line(join("ann"))
    fill_plan("ann", backward(23))

    // Ann reads a first run, to find how much has been said before each leg is added.
    _ = send("ann", "clear Z\n")
    var script = "", said = 0, said_before = List<Int>()
    for at in 0..6 {
      (filler, kilobytes) = fillers[at % fillers.size]
      reply_size = send("ann", filler.line).size
      repeats = kilobytes * 1024 / reply_size
      said += repeats * reply_size
      said_before.push(said)
      said += send("ann", "add Z {at + 1}\n").size
      script.add("{filler.line.repeat(repeats)}add Z {at + 1}\n")
    }

    _ = send("ann", "clear Z\n")
    _ = write_bytes("ann", script, 0s)
    if lingers { wait(500ms) }
    close("ann")
    wait(2s)

    pairing = send("laptop", "{resume}plan\n").cut_text("Pairing Z").1 else ""
    added = pairing.lines().filter_map(line => line.first_bytes(4).trim().to_int())
    expect added == List.filled_by(added.size, at => at + 1)
    expect added.size >= said_before.count(size => size <= 1 << 20)
    expect added.size <= said_before.count(size => size <= 5 << 19)
  })
}

// Each script gets nearly 1 MiB of replies, so they have to take turns.
test "scripts that share a busy server are each carried out in full" {
  hangs_up = each(false, true)
  with_server(() => {
    resume = seat_both().ann
    help = send("bo", "help\n")
    names: List<Text> = ["ann", "bo", "cy", "di", "ed"]
    for name in names[2..] { connect(name) }

    script = "{"help\n".repeat(1400)}add A 1 3 9\ncommit\n"
    _ = tasks.map(names, name => if hangs_up {
      _ = write_bytes(name, script, 0s)
      close(name)
    } else {
      expect send(name, script).count(help) == 1400
    })

    wait(1s)
    expect send("laptop", "{resume}result\n")
      .ends_with("It's a draw, with 2000 penalty points each.\n")
  })
}

// Floods of requests

table Ask | line: Str  | words: Str {
  seventh | "day 7"    | "day 7"
  last    | "day 9999" | "day 9999"
  current | "day 1"    | "day 1"  // Before the reveal, this withdraws a request.
  again   | "again"    | "again"  // Before the reveal, this is refused.
}

type Rounds = Int where 1 <= it <= 3000
type Bursts = List<(Ask, Ask, Rounds)> where it.size <= 3

// In each burst, Bo makes two requests in turn, and Ann looks a second later.
test "however fast requests come, a slow reader keeps up, and hears the one that stands" (
  is_revealed: Bool,
  bursts: Bursts,
) {
  with_server(() => {
    _ = seat_both()
    if is_revealed { reveal_plans("ann", "bo") }
    since = checkpoint()
    var heard = ""
    for (one, other, rounds) in bursts {
      _ = send("bo", "{one.line}\n{other.line}\n".repeat(rounds))
      wait(1s)
      heard.add(receive("ann"))
      if is_revealed or other is :seventh | :last {
        expect heard.ends_with("* bo wants to play {other.words}\n")
      }

      // Her connection holds 64 KB, and she reads half a kilobyte a second.
      expect heard.size <= 64_000 + (checkpoint().at - since.at) / 2
    }

    expect send("ann", "plan\n") == "You have no pairings.\n"
  })
}

test "requests at an ordinary pace are all told, however long they go on" {
  with_server(() => {
    _ = seat_both()
    for day in 2..1200 {
      _ = send("bo", "day {day}\nday 9999\n")
      expect receive("ann") == "* bo wants to play day {day}\n* bo wants to play day 9999\n"
    }
  })
}

test "the last of a flood of requests is told before the news that follows it" {
  with_server(() => {
    _ = seat_both()
    _ = send("bo", "{"day 7\nday 8\n".repeat(1000)}day 9\ncommit\n")
    wait(1s)
    expect receive("ann").ends_with("* bo wants to play day 9\n* bo has committed\n")
  })
}

test "a planner who is far behind outlasts a flood of requests, but only if she reads" {
  does_read = each(true, false)
  with_server(() => {
    _ = seat_both()
    _ = write_bytes("ann", "help\n".repeat(2000), 0s)
    var told = ""
    for _ in 0..5 {
      told.add(send("bo", "day 7\nday 8\n".repeat(5000)))
      wait(5s)
    }

    if does_read { expect receive("ann").count("give up your seat") == 2000 }
    for _ in 0..10 {
      told.add(send("bo", "day 7\nday 8\n"))
      wait(1s)
    }

    expect told.contains("* ann is away") == not does_read
  })
}

test "a planner who finishes sending is still told the last of a flood of requests" {
  with_server(() => {
    _ = join("bo")
    (heard, _) = tasks.all(
      () => pipe_in("join ann\n", delay: 50ms),
      () => {
        wait(10ms)
        send("bo", "{"day 7\nday 8\n".repeat(600)}day 9\n")
      },
    )

    expect heard.ends_with("* bo wants to play day 9\n")
  })
}
