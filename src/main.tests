// These tests run the real main on a simulated network and clock.
import net
import tasks
import server/scenarios {
  checkpoint, close, remove_file, run_command, send_sigterm, wait, write_bytes,
}
import ./scenes/helpers {
  backward, connect, fill_plan, join, receive, resume_line, reveal_plans, seat_both, send,
  send_last, shuttle, with_schedule, with_server,
}

test "a line may arrive in pieces or end in CR LF, and nothing is read after quit" with scenarios {
  with_server(() => {
    connect("ann")
    expect send("ann", "\n  \nfly\n").starts_with("error: unknown command")
    expect send("ann", "qu") == ""
    expect send_last("ann", "it\r\nfly\n") == "Goodbye.\n"
  })
}

test "a line that's too long, or an HTTP request, ends the connection" with scenarios {
  with_server(() => {
    connect("long")
    expect send_last("long", "x".repeat(2000)) == "error: that line is too long\n"
    connect("browser")
    expect send_last("browser", "POST / HTTP/1.1\r\n\r\nquit\n") == ""
  })
}

test "a shutdown tells the clients, and doesn't wait long for them" with scenarios {
  with_server(() => {
    connect("ann")
    since = checkpoint()
    send_sigterm()
    expect since.exit_codes() == [0]
    expect checkpoint().at - since.at < 3000
    expect send_last("ann", "") == "* the server is shutting down\n"
  })
}

// Plays one planner's moves, and returns all that the rival and a bystander are sent meanwhile.
fn seen_by_others(planner: Str, rival: Str, moves: Str) -> Text {
  var seen = ""
  with_server(() => {
    _ = seat_both()
    connect("bystander")
    _ = send(rival, "add A 1 3 9\n")
    for line in moves.lines() + ["commit"] { _ = send(planner, "{line}\n") }
    for name in [rival, "bystander"] {
      seen.add(send(name, "legs\nplan\nadd B 2 7 13\nadd C 1\nremove D 4\ncommit\n"))
    }
  })

  seen
}

test "what others are sent before the reveal is the same whatever a planner builds" with scenarios {
  (planner, rival) = each(("ann", "bo"), ("bo", "ann"))
  moves = "add A 1 3 9\nadd B 13 2 7\ncommit\nmove B 13 3\nadd D 4 99\nadd D 4\nclear D\nplan\nlegs"
  seen = seen_by_others(planner, rival, moves)
  expect seen.starts_with("* {planner} has committed\n23 legs.")
  expect seen == seen_by_others(planner, rival, "")
}

test "a planner who is dropped for not reading keeps the seat and the plan" with scenarios {
  with_server(() => {
    resume = seat_both().ann
    _ = send("ann", "add A 1 3 9\n")
    _ = write_bytes("ann", "help\n".repeat(5000), 0s)
    wait(28s)
    expect receive("bo") == ""
    wait(2s)
    expect receive("bo") == "* ann is away, and has 10 minutes to come back\n"

    connect("laptop")
    expect send("laptop", "{resume}plan\n").contains("Pairing A is accepted.")
  })
}

// Each client puts 80 bytes of news in the seated planner's way. They come 20 at a time.
fn join_and_quit(client_count: Int) {
  _ = tasks.map_index(20, i => {
    for _ in 0..client_count / 20 {
      _ = write_bytes("visitor{i}", "join abcdefghijklmnop\nquit\n", 0s)
      close("visitor{i}")
    }
  })
}

test "a planner whom news puts 2 MiB behind is dropped, and keeps the plan" with scenarios {
  with_server(() => {
    resume = resume_line(join("ann"))
    _ = send("ann", "add A 1 3 9\n")
    since = checkpoint()
    _ = write_bytes("ann", "help\n".repeat(12_000), 0s)
    join_and_quit(12_000)
    expect send_last("bo", "join bo\nquit\n").contains("Your rival is ann.")
    join_and_quit(2000)
    expect send_last("cy", "join cy\nquit\n").contains("Your rival, ann, is away.")

    // It wasn't the 30 seconds without reading that did it.
    expect checkpoint().at - since.at < 20_000
    expect send("laptop", "{resume}plan\n").contains("Pairing A is accepted.")
  })
}

test "a planner who sends a long script, and reads its replies, isn't dropped" with scenarios {
  with_server(() => {
    script = "join ann\nadd A 8 15 21 23\n{"move A 8 4\nmove A 8 1\n".repeat(2500)}commit\n"
    replies = send("ann", script)
    expect replies.count("Pairing A is") == 5001
    expect replies.ends_with("Your plan is committed.\n")
  })
}

type Word = plan | legs | help | commit | typo
type Repeats = Int where 1 <= it <= 30
type Runs = List<(Word, Repeats)> where it.size <= 3

// Returns the replies to a planner who sends these pieces in turn.
fn replies_to(pieces: [Text]) -> Text {
  var replies = ""
  with_server(() => {
    _ = join("ann")
    fill_plan("ann", backward(23))
    for piece in pieces { replies.add(send("ann", piece)) }
  })

  replies
}

test "commands get the same replies, whether they're sent one by one or all at once" (
  runs: Runs,
  quits: Bool,
) with scenarios {
  var lines = List<Text>()
  for (word, repeats) in runs { lines.append(List.filled(repeats, "{word.name}\n")) }
  if quits { lines.push("quit\n") }
  expect replies_to([lines.join("")]) == replies_to(lines)
}

test "a crowd of silent clients pushes out its oldest, and never a planner" with scenarios {
  with_server(() => {
    _ = seat_both()
    for i in 0..=32 { connect("visitor{i}") }
    expect send_last("visitor0", "") == "* too many clients are waiting\n"
    expect send("visitor1", "plan\n").starts_with("error: you need a seat")
    expect send("ann", "plan\n") == "You have no pairings.\n"
  })
}

// These commands get more replies than a simulated connection holds, so some wait in the server.
fn backlog() -> Text { "help\n".repeat(100) }

test "clients who quit without reading their replies don't keep a planner out" with scenarios {
  with_server(() => {
    resume = resume_line(join("ann"))
    close("ann")
    for i in 0..130 { _ = write_bytes("visitor{i}", "{backlog()}quit\n", 0s) }
    expect send("ann", resume).contains("Welcome back, ann.")
  })
}

// The last thing that a client sends, before it goes silent and stops reading.
table LastWords | line: Str {
  nothing       | ""
  half_a_line   | "join"
  quit          | "quit\n"
  join_and_quit | "join cy\nquit\n"
  wrong_key     | "resume 0\n"
  http          | "GET / HTTP/1.1\n"
}

data Stranger { has_backlog: Bool, last_words: LastWords }
type Strangers = List<Stranger> where 1 <= it.size <= 3

test "whatever a crowd does, a planner gets back in at once" (kinds: Strangers) with scenarios {
  with_server(() => {
    resume = resume_line(join("ann"))
    _ = send("ann", "add A 1 3 9\n")
    close("ann")
    for i in 0..140 {
      kind = kinds[i % kinds.size]
      commands = if kind.has_backlog { backlog() } else { "" }
      _ = write_bytes("visitor{i}", "{commands}{kind.last_words.line}", 0s)
    }

    expect send("ann", "{resume}plan\n").contains("Pairing A is accepted.")
  })
}

// An airline's own schedule

const three_days = """
  # Three days, in several styles
  bases DEN SLC
  turn 40
  duty 12:00
  flying 8:00
  day
  SLC 06:00 DEN 07:30
  DEN 06:00 BOI 08:00
  BOI 05:30 DEN 07:25
  BOI 08:40 DEN 10:35
  BOI 08:39 DEN 10:30
  PHX 22:40 SLC 00:20+1
  SLC 18:40 PHX 20:20
  DEN 16:30 SLC 18:00

  Day,,,
  msp,0:45+1,ord,2:10+1
  ord,23:00,msp,0:25+1
  bases,ord,,
  turn,20,,
  legs,1,,
  day
  DAY 07:00 DEN 09:50
  """

test "both planners get the schedule's first day, with its bases and limits" with scenarios {
  contents = each(
    copy three_days.bytes,
    concat(["\u{feff}", three_days.replace("\n", "\r\n"), "\r\n"]),
    concat(["# Z", [0xfc], "rich\n", three_days]),
  )
  with_schedule(contents, [], () => {
    _ = seat_both()
    for name in ["ann", "bo"] {
      expect send(name, "legs\n") == """
        8 legs. The crew bases are DEN and SLC.
           1  BOI 05:30 - DEN 07:25
           2  SLC 06:00 - DEN 07:30
           3  DEN 06:00 - BOI 08:00
           4  BOI 08:39 - DEN 10:30
           5  BOI 08:40 - DEN 10:35
           6  DEN 16:30 - SLC 18:00
           7  SLC 18:40 - PHX 20:20
           8  PHX 22:40 - SLC 00:20+1
        Out of reach: 1 4

        """
    }

    for name in ["ann", "bo", "visitor"] {
      rules = send(name, "rules\n")
      expect rules.contains("(DEN and SLC are bases)") and rules.contains("at least 40 minutes")
      expect rules.contains(": 12h00 on duty, 8h00 flying, 4 legs flown\n")
    }
  })
}

// Expects the reply to Ann's or Bo's edit to have this verdict and this ending.
fn expect_report(name: Str, line: Str, verdict: Str, ending: Str) {
  reply = send(name, "{line}\n")
  expect reply.lines()[0].contains(" is {verdict}") and reply.ends_with("{ending}\n")
}

test "pairings are checked by the schedule's rules" with scenarios {
  with_schedule(three_days, [], () => {
    _ = seat_both()
    too_soon = "leg 4 leaves at 08:39, but after leg 3 the crew is ready at 08:40"
    expect_report("ann", "add A 3 4", "a draft", too_soon)
    expect_report("ann", "add B 3 5", "accepted", "2 crews on leg 3: 1 must ride")
    expect_report("ann", "add C 2 6", "accepted", "12h00 on duty, 3h00 flying, 2 legs flown")
    too_long = "18h20 on duty, 6h20 flying, 4 legs flown\n   !  breach: over 12h00 on duty"
    expect_report("ann", "add C 7 8", "accepted", too_long)
    not_back = "it ends at DEN, and has to get back to SLC\n   !  2 crews on leg 2: 1 must ride"
    expect_report("ann", "add D 2", "a draft", not_back)
  })
}

test "the next day brings its own rules, and leaves the last result as it was" with scenarios {
  with_schedule(three_days, [], () => {
    _ = seat_both()
    _ = send("ann", "add A 3 5\nadd B 2 6\nadd C 7 8\ncommit\n")
    verdict = "ann wins, with 200 penalty points to 270.\n"
    expect send("bo", "add A 3 5\nadd B 2 6 7 8\ncommit\n").contains(verdict)
    expect send("ann", "again\n").contains(verdict)
    result = send("bo", "result\n").trim_prefix("* ann wants to play again\n")
    expect result.contains("breach: over 12h00 on duty") and result.ends_with(verdict)

    for reply in [send("bo", "again\n"), receive("ann")] {
      expect reply.starts_with("Day 2 has 2 legs.")
    }

    rules = send("ann", "rules\n")
    expect rules.contains("(ORD is the base)") and rules.contains("at least 20 minutes")
    expect rules.contains(": 12h00 on duty, 8h00 flying, 1 leg flown\n")
    expect send("bo", "result\n") == result
  })
}

test "a day that runs past midnight is played and scored" with scenarios {
  with_schedule(three_days, ["--day", "2"], () => {
    _ = seat_both()
    expect send("ann", "legs\n").lines() == [
      "2 legs. The crew base is ORD.",
      "   1  ORD 23:00 - MSP 00:25+1",
      "   2  MSP 00:45+1 - ORD 02:10+1",
    ]
    too_many = "3h10 on duty, 2h50 flying, 2 legs flown\n   !  breach: over 1 leg flown"
    expect_report("ann", "add A 1 2", "accepted", too_many)
    draft = send("bo", "add A 2 1\n")
    expect draft.starts_with("Pairing A is a draft")
    expect draft.contains("leg 1 leaves at 23:00, but after leg 2 the crew is ready at 02:30+1\n")

    _ = send("bo", "clear A\nadd A 1 d2\nadd B d1 2\ncommit\n")
    expect send("ann", "commit\n").contains("bo wins, with 60 penalty points to 70.")
  })
}

test "day 1 follows the schedule's last, even if the file is gone" with scenarios {
  with_schedule(three_days, ["--day", "3"], () => {
    _ = seat_both()
    remove_file("schedule.txt")
    expect send("ann", "legs\n").lines() == [
      "1 leg. The crew bases are DEN and SLC.",
      "   1  DAY 07:00 - DEN 09:50",
      "Out of reach: 1",
    ]
    rules = send("ann", "rules\n")
    expect rules.contains("at least 40 minutes") and rules.contains(", 4 legs flown\n")
    expect send("bo", "add A 1\nclear A\n").starts_with("Pairing A is a draft")

    _ = send("ann", "commit\n")
    expect send("bo", "commit\nagain\n").contains("It's a draw, with 100 penalty points each.")
    for reply in [send("ann", "again\n"), receive("bo")] {
      expect reply.contains("Day 1 has 8 legs.")
    }
  })
}

test "a schedule of one day plays it again, with empty plans" with scenarios {
  with_schedule("bases DEN\nday\nDEN 6:00 BOI 8:00", [], () => {
    _ = seat_both()
    for name in ["ann", "bo"] { _ = send(name, "commit\n") }
    _ = send("ann", "again\n")
    expect send("bo", "again\n")
      .ends_with("Day 1 has 1 leg. Your rival is ann. Type legs to start.\n")
  })
}

// Expects the server to refuse to start, and returns what it says is wrong.
fn complaint(contents: [u8], flags: Str = "--schedule schedule.txt") -> Text {
  var message = ""
  scenarios.run(main, autostart: false, files: [("schedule.txt", contents)], () => {
    ended = run_command("--listen 127.0.0.1:8090 {flags}")
    expect ended.exit_code == 2 and ended.stdout == ""
    message = ended.stderr
  })

  message
}

test "a schedule with a wrong line is refused, with that line's number" with scenarios {
  (number, line, expected) = each(
    (12, "PHX 22:40 SLC 00:20", "line 12: a leg must land later than it leaves"),
    (7, "SLC 06:00 SLC 07:30", "line 7: a leg's two airports must differ"),
    (7, "SLC 24:00 DEN 07:30+1", "line 7: a time is 0:00 to 23:59"),
    (7, "SLC 06:00 DEN 07:30 737", "line 7: expected day by itself, a setting, or a leg"),
    (3, "turn 4", "line 3: the setting turn takes one number of minutes, from 5 to 240"),
    (21, "turn 25", "line 21: the setting turn is given twice"),
    (23, "", "line 22: this day has no legs"),
    (2, "", "line 6: this day has no bases"),
  )
  var lines = three_days.lines()
  lines[number - 1] = line
  expect complaint(lines.join("\n")).contains("schedule.txt, {expected}")
}

test "a day that isn't there, an empty file and a missing one are refused" with scenarios {
  (contents, flags, expected) = each(
    (three_days, "--schedule schedule.txt --day 4", "schedule.txt: there is no day 4"),
    ("", "--schedule schedule.txt", "schedule.txt: the schedule has no days"),
    (three_days, "--schedule fall.txt", "fall.txt\": no such file"),
  )
  message = complaint(contents, flags)
  expect message.contains(expected) and not message.contains("line")
}

test "legs answers on a day with too many pairings to try" with scenarios {
  with_schedule(shuttle(99), [], () => {
    _ = seat_both()
    expect send("ann", "legs\n").ends_with("  99  AAA 16:20 - BBB 16:25\nOut of reach: 99\n")
  })
}

test "a count of four digits stays apart from its label, and lined up" with scenarios {
  with_schedule(shuttle(99), [], () => {
    _ = seat_both()
    fill_plan("ann", List.filled_by(98, at => at + 1))
    for name in ["ann", "bo"] { _ = send(name, "commit\n") }
    expect receive("ann").contains("""
      Uncovered    1 x 100 =   100            Uncovered  99 x 100 =  9900
      Deadheads 2450 x  30 = 73500            Deadheads   0 x  30 =     0
      Breaches    78 x  70 =  5460            Breaches    0 x  70 =     0
      Penalty                79060            Penalty                9900

      bo wins, with 9900 penalty points to 79060.
      """)
  })
}

test "a day's 100th leg is refused" with scenarios {
  expect complaint(shuttle(100)).contains("schedule.txt, line 103: a day can have 99 legs at most")
}

// Floods of commands

test "a planner comes back in time, though her rival has just flooded and hung up" with scenarios {
  with_schedule(shuttle(99), [], () => {
    resume = seat_both().ann
    fill_plan("bo", backward(99))
    _ = send("ann", "add A 1 2\n")
    close("ann")

    wait(565s)
    _ = write_bytes("bo", "plan\n".repeat(13_000), 0s)
    wait(500ms)
    close("bo")
    wait(4500ms)
    connect("ann")
    expect send("ann", resume).starts_with("Welcome back, ann.")
    expect send("ann", "plan\n").starts_with("Pairing A is accepted.")
    wait(10s)
    expect join("cy") == "error: both seats are taken\n"
  })
}

table Filler | line: Str {
  plan       | "plan\n"
  legs       | "legs\n"
  help       | "help\n"
  rules      | "rules\n"
  move       | "move A 1 1\n"
}

type Kilobytes = Int where 0 <= it <= 800
type Fillers = List<(Filler, Kilobytes)> where 1 <= it.size <= 3

// The script adds legs 1 to 6 to pairing Z, so Z shows how far it got. Before each come commands
// with that many kilobytes of replies.
test "a script whose sender hangs up runs in order for 1 MiB of replies, and not much more" (
  fillers: Fillers,
  lingers: Bool,
) with scenarios {
  with_server(() => {
    resume = resume_line(join("ann"))
    fill_plan("ann", backward(23))

    // Ann reads a first run, to find how much has been said before each leg is added.
    _ = send("ann", "clear Z\n")
    var script = "", said = 0, said_before = List<Int>()
    for at in 0..6 {
      (filler, kilobytes) = fillers[at % fillers.size]
      reply_size = send("ann", filler.line).size
      repeats = kilobytes * 1024 / reply_size
      said += repeats * reply_size
      said_before.push(said)
      said += send("ann", "add Z {at + 1}\n").size
      script.add("{filler.line.repeat(repeats)}add Z {at + 1}\n")
    }

    _ = send("ann", "clear Z\n")
    _ = write_bytes("ann", script, 0s)
    if lingers { wait(500ms) }
    close("ann")
    wait(2s)

    pairing = send("laptop", "{resume}plan\n").cut_text("Pairing Z").1 else ""
    added = pairing.lines().filter_map(line => line.first_bytes(4).trim().to_int())
    expect added == List.filled_by(added.size, at => at + 1)
    expect added.size >= said_before.count(size => size <= 1 << 20)
    expect added.size <= said_before.count(size => size <= 5 << 19)
  })
}

// Each script gets nearly 1 MiB of replies, so they have to take turns.
test "scripts that share a busy server are each carried out in full" with scenarios {
  hangs_up = each(false, true)
  with_server(() => {
    resume = seat_both().ann
    help = send("bo", "help\n")
    names: List<Text> = ["ann", "bo", "cy", "di", "ed"]
    for name in names[2..] { connect(name) }

    script = "{"help\n".repeat(1400)}add A 1 3 9\ncommit\n"
    _ = tasks.map(names, name => if hangs_up {
      _ = write_bytes(name, script, 0s)
      close(name)
    } else {
      expect send(name, script).count(help) == 1400
    })

    wait(1s)
    expect send("laptop", "{resume}result\n")
      .ends_with("It's a draw, with 2000 penalty points each.\n")
  })
}

// Floods of requests

table Ask | line: Str  | words: Str {
  seventh | "day 7"    | "day 7"
  last    | "day 9999" | "day 9999"
  current | "day 1"    | "day 1"  // Before the reveal, this withdraws a request.
  again   | "again"    | "again"  // Before the reveal, this is refused.
}

type Rounds = Int where 1 <= it <= 3000
type Bursts = List<(Ask, Ask, Rounds)> where it.size <= 3

// In each burst, Bo makes two requests in turn, and Ann looks a second later.
test "however fast requests come, a slow reader keeps up, and hears the one that stands" (
  is_revealed: Bool,
  bursts: Bursts,
) with scenarios {
  with_server(() => {
    _ = seat_both()
    if is_revealed { reveal_plans("ann", "bo") }
    since = checkpoint()
    var heard = ""
    for (one, other, rounds) in bursts {
      _ = send("bo", "{one.line}\n{other.line}\n".repeat(rounds))
      wait(1s)
      heard.add(receive("ann"))
      if is_revealed or other is :seventh | :last {
        expect heard.ends_with("* bo wants to play {other.words}\n")
      }

      // Her connection holds 64 KB, and she reads half a kilobyte a second.
      expect heard.size <= 64_000 + (checkpoint().at - since.at) / 2
    }

    expect send("ann", "plan\n") == "You have no pairings.\n"
  })
}

test "requests at an ordinary pace are all told, however long they go on" with scenarios {
  with_server(() => {
    _ = seat_both()
    for day in 2..1200 {
      _ = send("bo", "day {day}\nday 9999\n")
      expect receive("ann") == "* bo wants to play day {day}\n* bo wants to play day 9999\n"
    }
  })
}

test "the last of a flood of requests is told before the news that follows it" with scenarios {
  with_server(() => {
    _ = seat_both()
    _ = send("bo", "{"day 7\nday 8\n".repeat(1000)}day 9\ncommit\n")
    wait(1s)
    expect receive("ann").ends_with("* bo wants to play day 9\n* bo has committed\n")
  })
}

test "a planner who is far behind outlasts a flood of requests, but only if she reads"
    with scenarios {
  does_read = each(true, false)
  with_server(() => {
    _ = seat_both()
    _ = write_bytes("ann", "help\n".repeat(2000), 0s)
    var told = ""
    for _ in 0..5 {
      told.add(send("bo", "day 7\nday 8\n".repeat(5000)))
      wait(5s)
    }

    if does_read { expect receive("ann").count("give up your seat") == 2000 }
    for _ in 0..10 {
      told.add(send("bo", "day 7\nday 8\n"))
      wait(1s)
    }

    expect told.contains("* ann is away") == not does_read
  })
}

// Finishing sending

// Sends bytes on a new connection, finishes sending after a delay, and returns all that arrives
// until it's closed.
fn pipe_in(bytes: [u8], delay: Duration = 0s) -> Text {
  socket = net.connect("127.0.0.1", scenarios.port) catch e { panic("{e}") }
  socket.add(bytes) catch e { panic("{e}") }
  _ = tasks.sleep(delay)
  Net.shutdown(socket)
  var received = List<u8>()
  while tasks.limit_waits(5s, () => Net.read(socket, edit received, 1 << 16)) is :ok(_) {}
  received.utf8_lossy()
}

const no_newline = "error: your last line had no newline, so it was ignored\n"

test "a last line with no newline is ignored, and its sender is told" with scenarios {
  (last_line, ending) = each(("commit", no_newline), ("  ", ""))
  with_server(() => {
    _ = join("ann")
    replies = pipe_in("join bo\nadd A 1 3 9\n{last_line}")
    expect replies.contains("Pairing A is accepted.\n   1  ORD 05:15 - BNA 06:45\n")
    expect replies.ends_with("3 legs flown\n{ending}")
    expect receive("ann") == "* bo has joined\n* bo is away, and has 10 minutes to come back\n"
  })
}

table ScriptLine | text: Str {
  help           | "help\n"
  indented       | " \t commit \r\n"
  blank          | " \t\r\n"
  accented       | "é\n"
  longest        | "{"x".repeat(1023)}\n"
}

type ScriptLines = List<ScriptLine> where it.size <= 4
type CutSize = Int where 0 <= it <= 12

test "wherever a script is cut short, its whole lines are answered, and the rest is reported" (
  lines: ScriptLines,
  cut_size: CutSize,
  is_far_behind: Bool,
) with scenarios {
  with_server(() => {
    opening = "help\n".repeat(if is_far_behind { 2000 } else { 5 })
    script = "{opening}{lines.map(line => line.text).join("")}".into_bytes()
    sent = script[..script.size - cut_size]
    (whole_lines, rest) = sent.cut_last('\n')
    is_blank = (rest else panic("no newline")).all(byte => " \t\r".has(byte))
    expect pipe_in(sent)
      == "{pipe_in(concat([whole_lines, "\n"]))}{if is_blank { "" } else { no_newline }}"
  })
}

test "a last line with no newline is reported up to the longest that's allowed" with scenarios {
  with_server(() => {
    expect pipe_in("x".repeat(1023)).ends_with(no_newline)
    expect pipe_in("x".repeat(1025)).ends_with("help.\nerror: that line is too long\n")
    expect pipe_in("quit\nx").ends_with("Goodbye.\n")
  })
}

test "a planner who finishes sending is still told the last of a flood of requests" with scenarios {
  with_server(() => {
    _ = join("bo")
    (heard, _) = tasks.all(
      () => pipe_in("join ann\n", delay: 50ms),
      () => {
        wait(10ms)
        send("bo", "{"day 7\nday 8\n".repeat(600)}day 9\n")
      },
    )

    expect heard.ends_with("* bo wants to play day 9\n")
  })
}
