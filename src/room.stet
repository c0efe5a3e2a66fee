// The room where the duel is played. It answers each client's lines, and knows nothing of sockets.
import ./day { Day }
import ./plan { Plan }
import ./screens
import ./timetable { DayNumber }

pub type ClientId = distinct Int

// Something for the server to do. A text has no final newline.
pub type Output = say(ClientId, Text) | hang_up(ClientId)

pub type Room { day: Day, outputs: Deque<Output> = Deque() }

pub fn Room.new(first_day: DayNumber) -> Room { Room { day: timetable.flight_day(first_day) } }

pub fn Room.next_output(edit self) -> Output? { @outputs.pop_front() }

pub fn Room.connect(edit self, client: ClientId) { @say(client, "Welcome to Pairing Duel.") }

pub fn Room.receive(edit self, client: ClientId, line: Str) {
  match line.words().list() {
    [] => {}
    ["legs"] => @say(client, screens.timetable(Plan.new(@day)))
    ["quit"] => @dismiss(client, "Goodbye.")
    else => @say(client, "error: unknown command")
  }
}

fn Room.say(edit self, client: ClientId, text: Str) { @outputs.push_back(:say(client, text)) }

fn Room.dismiss(edit self, client: ClientId, last_words: Str) {
  @say(client, last_words)
  @outputs.push_back(:hang_up(client))
}
