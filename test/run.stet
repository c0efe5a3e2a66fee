// Plays duels on the built server, with the largest plans and schedule, and among badly behaved
// clients.
// PROGRAM is the server's path, and PORT is a free port.
import exec
import io
import net
import settings
import streams { LineReader }
import tasks

const letters = "ABCDEFGHIJKLMNOPQRSTUVWXYZ"
const shuttle: List<Text> = ["--schedule", "shuttle.txt"]

type Client { socket: net.Conn, lines: LineReader = LineReader.new_fail_fast(2048) }

// Sends commands, and reads replies up to the first line that has `expected` in it.
fn Client.ask(edit self, commands: Str, expected: Str) {
  if not commands.is_empty() { @socket.add(commands) }
  while tasks.limit_waits(20s, () => @socket.next_line(edit @lines)) {
    if @lines.line().contains(expected) { return }
  }

  panic("the connection ended before the expected reply")
}

fn for_every_pairing(verb: Str, legs: Str) -> Text {
  letters.char_list().map(letter => "{verb} {letter} {legs}\n").join("")
}

fn main() {
  with_server(["--day", "1"], () => play_made_up_day())

  refuse_oversized_schedule()
  io.save("largest.txt", largest_schedule(2 << 20))
  with_server(["--schedule", "largest.txt", "--day", "366"], () => play_largest_schedule())

  io.save("shuttle.txt", "bases AAA\nturn 5\nday\n{shuttle_legs("")}")
  with_server(shuttle, () => flood_and_hang_up(blank_count: 0, plan_count: 13_000))
  with_server(shuttle, () => flood_and_hang_up(blank_count: 20_000_000, plan_count: 200_000))
  with_server(["--day", "1"], () => commit_and_hang_up())
  for line in flood_lines {
    for hangs_up in [false, true] { with_server(shuttle, () => flood(line, hangs_up)) }
  }

  for hangs_up in [false, true] { with_server(shuttle, () => flood_in_relay(hangs_up)) }
  with_server(["--day", "1"], () => flood_with_requests())
}

fn server_port() -> net.Port { settings.port("PORT") else panic("PORT isn't set") }

fn server_command(flags: [Text]) -> exec.Command {
  program = Env.get("PROGRAM") else panic("PROGRAM isn't set")
  exec.any_program(program, ["--listen", "127.0.0.1:{server_port()}"][..] + flags)
}

fn with_server<E>(flags: [Text], scenario: fn() fails E) {
  :started(server) = exec.start(server_command(flags), exec.Start {
    output: :pipe,
    error: :inherit,
  }) else panic("the server didn't start")

  if Exec.stream(server, :output)?.next() is none { panic("the server didn't start") }
  scenario()
  if exec.stop(server, :term, 10s) is not :exited(0) { panic("the server didn't stop cleanly") }
}

fn connect() -> Client { Client { socket: net.connect("127.0.0.1", server_port()) } }

fn play_made_up_day() {
  // More silent clients than the server has connections don't keep the planners out.
  var crowd = List<Client>()
  for _ in 0..200 { crowd.push(connect()) }

  var ann = connect()
  var bo = connect()
  ann.ask("join ann\n", "Day 1 has 23 legs")
  bo.ask("join bo\n", "Your rival is ann")

  // The largest plan has every leg in every pairing. Its line is padded to the longest allowed.
  all_legs = List.filled_by(23, at => "{23 - at}").join(" ").pad_end(1024 - "add A \n".size)
  ann.ask(for_every_pairing("add", all_legs) + "plan\n", "Uncovered legs: none")
  ann.ask("commit\n", "error: pairing A is a draft")

  // The duel goes on while a client asks for far more than it reads. That client has finished
  // sending, and still gets every reply once it reads them.
  var flooder = connect()
  flooder.socket.add("{"help\n".repeat(12_000)}plan\n")
  Net.shutdown(flooder.socket)
  bo.ask("add A 1 3 9\ncommit\n", "Your plan is committed")
  for _ in 0..12_000 { flooder.ask("", "give up your seat") }
  flooder.ask("", "error: you need a seat first")
  if tasks.limit_waits(20s, () => flooder.socket.next()) is not none { panic("it wasn't closed") }

  // 19 legs are uncovered, and 25 extra crews ride each of the other 4.
  ann.ask(
    for_every_pairing("clear", "") + for_every_pairing("add", "8 15 21 23"),
    "Pairing Z is accepted",
  )
  ann.ask("commit\n", "bo wins, with 2000 penalty points to 4900.")
  bo.ask("", "bo wins, with 2000 penalty points to 4900.")
}

// 99 legs, back and forth between two airports. Each time ends in `suffix`.
fn shuttle_legs(suffix: Str) -> Text {
  legs = List.filled_by(99, at => {
    (from, to) = if at % 2 == 0 { ("AAA", "BBB") } else { ("BBB", "AAA") }
    "{from} {at / 6}:{at % 6}0{suffix} {to} {at / 6}:{at % 6}5{suffix}\n"
  })

  legs.join("")
}

// Has 366 days of 99 legs, which run past midnight, and 8 bases. Commas pad it to `size` bytes.
fn largest_schedule(size: Size) -> Text {
  days = "day\n{shuttle_legs("+1")}".repeat(366)
  "bases CCC DDD EEE FFF GGG HHH III AAA\nturn 5\n{days}".pad_end(size, ',')
}

// Puts all 99 legs in every pairing, backward, which makes the longest reply to `plan`.
fn largest_plan() -> Text {
  for_every_pairing("add", List.filled_by(99, at => "{99 - at}").join(" "))
}

fn refuse_oversized_schedule() {
  io.save("largest.txt", largest_schedule((2 << 20) + 1))
  command = server_command(["--schedule", "largest.txt", "--day", "366"])
  :started(refuser) =
    exec.start(command, exec.Start { output: :pipe }) else panic("the server didn't start")
  if Exec.stream(refuser, :output)?.next() is not none { panic("a file over 2 MiB was taken") }
  if Exec.wait(refuser) is not :exited(2) { panic("the refusal's status wasn't 2") }
}

fn play_largest_schedule() {
  var ann = connect()
  var bo = connect()
  ann.ask("join ann\n", "Day 366 has 99 legs")
  bo.ask("join bo\n", "Your rival is ann")

  ann.ask(largest_plan() + "plan\n", "Uncovered legs: none")
  ann.ask("legs\n", "Out of reach: 99")

  // One leg is uncovered, 25 extra crews ride each of the other 98, and each pairing has 3
  // breaches.
  round_trips = for_every_pairing("add", List.filled_by(98, at => "{at + 1}").join(" "))
  ann.ask("{for_every_pairing("clear", "")}{round_trips}commit\n", "Your plan is committed")
  bo.ask("{round_trips}commit\nagain\n", "It's a draw, with 79060 penalty points each.")
  ann.ask("again\n", "Day 1 has 99 legs")

  ann.ask("day {"9".repeat(1024 - "day \n".size)}\n", "since the last is day 366")
  for day in reverse 1..=366 {
    ann.ask("day {day}\n", "Day {day} starts when bo")
    bo.ask("day {day}\n", "Day {day} has 99 legs")
  }
}

// Floods

// Returns Ann, Bo, and Bo's line for resuming.
fn seat_both() -> (Client, Client, Text) {
  var ann = connect(), bo = connect()
  ann.ask("join ann\n", "You have no rival yet")
  bo.ask("join bo\n", "Hello, bo.")
  resume = "resume {bo.lines.line().utf8_lossy().last_bytes(32)}\n"
  bo.ask("", "Your rival is ann")
  ann.ask("", "* bo has joined")
  (ann, bo, resume)
}

fn expect_prompt<E>(exchange: fn() fails E) {
  start = Clock.monotonic()
  exchange()
  delay = Clock.monotonic() - start
  if delay > 2s { panic("the others were kept waiting for {delay}") }
}

// Reading the blank lines makes the system enlarge the socket, so more of the flood gets through.
fn flood_and_hang_up(blank_count: Size, plan_count: Size) {
  var (ann, bo, resume) = seat_both()
  bo.ask("{largest_plan()}{"\n".repeat(blank_count)}again\n", "this day isn't over yet")
  _ = tasks.limit_waits(1s, () => Net.write(bo.socket, "plan\n".repeat(plan_count)))
  _ = tasks.sleep(500ms)
  Net.close(bo.socket)

  expect_prompt(() => {
    ann.ask("", "* bo is away, and has 10 minutes to come back")
    ann.ask("plan\n", "You have no pairings.")
    var newcomer = connect()
    newcomer.ask("", "Welcome to Pairing Duel.")
  })

  bo = connect()
  bo.ask("{resume}plan\n", "Welcome back, bo.")
  for letter in letters.chars { bo.ask("", "Pairing {letter} is a draft") }
}

fn commit_and_hang_up() {
  var (ann, bo, _) = seat_both()
  bo.socket.add("{"add A 1 3 9\n".repeat(2000)}commit\n")
  Net.close(bo.socket)
  ann.ask("", "* bo has committed")
  ann.ask("commit\n", "bo wins, with 2000 penalty points to 2300.")
}

// Long replies, short ones that take a lot of work, and none.
const flood_lines: [Str] = ["plan", "legs", "move A 1 1", "help", "commit", "day 7", "typo", ""]

// Deadheads make for short replies, and the draft is the last pairing that a commit checks.
fn Client.build_slowest_plan(edit self) {
  rides = List.filled_by(98, at => "d{at + 1}").join(" ")
  @ask("{for_every_pairing("add", rides)}remove Z 1\n", "Pairing Z is a draft")
}

// Bo sends the line over and over, and reads nothing.
fn flood(line: Str, hangs_up: Bool) {
  var (ann, bo, _) = seat_both()
  bo.build_slowest_plan()
  bo.socket.add("{line}\n".repeat(65_000 / (line.size + 1)))
  if hangs_up { Net.close(bo.socket) }

  expect_prompt(() => {
    if hangs_up { ann.ask("", "* bo is away") }
    ann.ask("plan\n", "You have no pairings.")
    var newcomer = connect()
    newcomer.ask("join cy\n", "error: both seats are taken")
  })
}

// Bo floods on 30 connections at once, each of which takes over his seat.
fn flood_in_relay(hangs_up: Bool) {
  var (ann, bo, resume) = seat_both()
  bo.build_slowest_plan()
  var flooders = List<Client>()
  for _ in 0..30 { flooders.push(connect()) }
  for edit flooder in flooders { flooder.ask("", "Welcome to Pairing Duel.") }

  script = "{resume}{"commit\n".repeat(9000)}{"plan\n".repeat(20)}"
  for flooder in flooders { flooder.socket.add(script) }
  if hangs_up { flooders.clear() }

  expect_prompt(() => {
    var newcomer = connect()
    newcomer.ask("join cy\n", "error: both seats are taken")
    ann.ask("plan\n", "You have no pairings.")
  })
}

fn flood_with_requests() {
  var (ann, bo, _) = seat_both()
  ann.ask("add A 1 3 9\n", "3 legs flown")

  _ = tasks.all(
    () => loop {
      // She reads about 1 MB a second.
      ann.ask("", "* bo wants to play day")
      if ann.lines.line().ends_with("day 9") { break }
      if ann.lines.number % 400 == 0 { _ = tasks.sleep(10ms) }
    },
    () => bo.socket.add("{"day 7\nday 8\n".repeat(100_000)}day 9\n"),
    () => {
      var lines = LineReader.new_fail_fast(2048)
      while bo.socket.next_line(edit lines) and not lines.line().starts_with("Day 9") {}
    },
  )

  ann.ask("plan\n", "")
  if ann.lines.line() != "Pairing A is accepted." { panic("day 9 wasn't the last news") }
  ann.ask("day 9\n", "Day 9 has 22 legs.")
  bo.ask("", "Day 9 has 22 legs.")
}
