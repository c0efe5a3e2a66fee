// What the scenes share. A scene is a test that runs the real main on a simulated network and
// clock, and looks only at what clients see. Each connection has a name, usually its planner's.
import net
import tasks
import server/scenarios { write_bytes }
import /src/main
import /src/screens

// Starting a server

// Plays made-up day 1.
pub fn with_server(scenario: fn()) {
  scenarios.run(main.main, settings: ["--listen", "127.0.0.1:8090", "--day", "1"], scenario)
}

// Plays these contents of schedule.txt.
pub fn with_schedule(contents: [u8], flags: [Str], scenario: fn()) {
  settings = ["--listen", "127.0.0.1:8090", "--schedule", "schedule.txt"][..] + flags
  scenarios.run(main.main, settings: settings, files: [("schedule.txt", contents)], scenario)
}

// Talking to it

// Sends text on the named connection, which stays open, and returns what arrives within a second.
pub fn send(connection: Str, text: Str) -> Text {
  write_bytes(connection, text, 1s).bytes().utf8_lossy()
}

pub fn receive(connection: Str) -> Text { send(connection, "") }

// Sends text, expects the server to close the connection, and returns what it said first.
pub fn send_last(connection: Str, text: Str) -> Text {
  reply = write_bytes(connection, text, 1s)
  expect reply.is_closed()
  reply.bytes().utf8_lossy()
}

pub fn connect(connection: Str) {
  expect receive(connection).starts_with("Welcome to Pairing Duel.")
}

// Sends bytes on a new connection, finishes sending after a delay, and returns all that arrives
// until it's closed.
pub fn pipe_in(bytes: [u8], delay: Duration = 0s) -> Text {
  socket = net.connect("127.0.0.1", scenarios.port) catch e { panic("{e}") }
  socket.add(bytes) catch e { panic("{e}") }
  _ = tasks.sleep(delay)
  Net.shutdown(socket)
  var received = List<u8>()
  while tasks.limit_waits(5s, () => Net.read(socket, edit received, 1 << 16)) is :ok(_) {}
  received.utf8_lossy()
}

// Taking seats

pub fn join(name: Str) -> Text {
  connect(name)
  send(name, "join {name}\n")
}

// Returns the line that the greeting says to come back with.
pub fn resume_line(greeting: Str) -> Text {
  "{greeting.lines()[0].cut_text("come back with: ").1 else panic("no key")}\n"
}

pub data ResumeLines { ann: Text, bo: Text }

// Seats Ann and Bo, and leaves neither with anything to read.
pub fn seat_both(is_ann_first: Bool = true) -> ResumeLines {
  names = if is_ann_first { ["ann", "bo"] } else { ["bo", "ann"] }
  first = resume_line(join(names[0]))
  second = resume_line(join(names[1]))
  expect receive(names[0]) == "* {names[1]} has joined\n"
  (ann, bo) = if is_ann_first { (first, second) } else { (second, first) }
  ResumeLines { ann, bo }
}

// Playing

pub fn ann_commits() {
  expect send("ann", "add A 1 3 9\ncommit\n").ends_with("Your plan is committed.\n")
}

// Seats both planners, has Ann commit, and returns her line for resuming.
pub fn seat_both_and_commit(is_ann_first: Bool = true) -> Text {
  resume = seat_both(is_ann_first).ann
  ann_commits()
  expect receive("bo") == "* ann has committed\n"
  resume
}

// Both planners commit what they have, and read the reveal.
pub fn reveal_plans(one: Str, other: Str) {
  _ = send(one, "commit\n")
  for reply in [send(other, "commit\n"), receive(one)] {
    expect reply.ends_with("Type again to play the next day.\n")
  }
}

// Bo types `plan` this often, and is told no news.
pub fn bo_thinks(times: Int, pause: Duration) {
  for _ in 0..times {
    scenarios.wait(pause)
    expect send("bo", "plan\n") == "You have no pairings.\n"
  }
}

// Puts these legs in each of the planner's pairings.
pub fn fill_plan(name: Str, legs: [Int]) {
  for letter in 0..26 {
    _ = send(name, "add {screens.letter_name(letter)} {screens.spaced(legs)}\n")
  }
}

// All of a day's legs, from last to first. A plan that's filled with them has the most faults to
// report, so a few commands get over a megabyte of replies.
pub fn backward(leg_count: Size) -> List<Int> { List.filled_by(leg_count, at => leg_count - at) }

// Schedules

// The example in README.md.
pub const spring = """
  # These settings hold for every day.
  bases DEN SLC
  turn 40
  duty 12:00

  day
  BOI 05:30 DEN 07:25
  DEN 06:00 BOI 08:00
  BOI 08:40 DEN 10:35
  SLC 18:40 PHX 20:20
  PHX 22:40 SLC 00:20+1

  day
  bases ORD
  turn 20
  ORD 23:00 MSP 00:25+1
  MSP 00:45+1 ORD 02:10+1
  """

// Refusals are tested by spoiling its lines, which they name by number.
pub const three_days = """
  # Three days, in several styles
  bases DEN SLC
  turn 40
  duty 12:00
  flying 8:00
  day
  SLC 06:00 DEN 07:30
  DEN 06:00 BOI 08:00
  BOI 05:30 DEN 07:25
  BOI 08:40 DEN 10:35
  BOI 08:39 DEN 10:30
  PHX 22:40 SLC 00:20+1
  SLC 18:40 PHX 20:20
  DEN 16:30 SLC 18:00

  Day,,,
  msp,0:45+1,ord,2:10+1
  ord,23:00,msp,0:25+1
  bases,ord,,
  turn,20,,
  legs,1,,
  day
  DAY 07:00 DEN 09:50
  """

// One day of five-minute legs, back and forth between two airports.
pub fn shuttle(leg_count: Int) -> Text {
  legs = List.filled_by(leg_count, at => {
    (from, to) = if at % 2 == 0 { ("AAA", "BBB") } else { ("BBB", "AAA") }
    "{from} {at / 6}:{at % 6}0 {to} {at / 6}:{at % 6}5\n"
  })

  "bases AAA\nturn 5\nday\n{legs.join("")}"
}
