import tasks

// With so few clients, legs and letters, random lines often meet.
type Client = Int where 0 <= it <= 2

table Line  | text: Str {
  legs      | "legs"
  plan      | "plan"
  add_trip  | "add A 1 3 9"
  add_other | "add B 2 7 d13"
  remove    | "remove A 3"
  move      | "move B 2 3"
  clear     | "clear A"
  commit    | "commit"
  result    | "result"
  again     | "again"
  day       | "day 2"
  quit      | "quit"
}

type Action = send(Line) | join | resume(Client) | drop | commit_both | wait_long

// Handles an event and carries out its outputs as the server would. Returns what each client is
// sent.
fn Room.serve(edit self, client: ClientId, event: Event) -> List<(ClientId, Text)> {
  var sent = List<(ClientId, Text)>()
  for output in @handle(client, event, Clock.monotonic(), () => "key{Int(client)}") {
    match output {
      :say(receiver, text) | :request(receiver, text) => sent.push((receiver, text))
      :hang_up(receiver) => sent.append(@serve(receiver, :disconnect))
    }
  }

  sent
}

fn Room.receive(edit self, client: ClientId, line: Str) -> List<(ClientId, Text)> {
  @serve(client, Event.of_line(line) else panic("the line is blank"))
}

test "whatever clients do, legs go only to whoever asked, until the reveal" (
  actions: List<(Client, Action)>,
) {
  var room = Room.new(:made_up, 1)
  for client in 0..2 { _ = room.receive(ClientId(client), "join planner{client}") }

  for (number, action) in actions {
    client = ClientId(number)
    was_revealed = room.duel.is_revealed()
    var sent = List<(ClientId, Text)>()
    match action {
      :send(line) => sent = room.receive(client, line.text)
      :join => sent = room.receive(client, "join planner{number}")
      :resume(owner) => sent = room.receive(client, "resume key{owner}")
      :drop => sent = room.serve(client, :disconnect)
      :commit_both => for each in 0..=2 { sent.append(room.receive(ClientId(each), "commit")) }
      :wait_long => _ = tasks.sleep(11m)
    }

    is_reveal = room.duel.is_revealed() and not was_revealed
    for (receiver, text) in sent {
      // Only a line about a leg has a dash.
      if not text.contains(" - ") { continue }
      expect room.lobby.seat_of(receiver) is not none
      expect receiver == client or is_reveal
    }

    // What's said to each seat goes to a different client.
    var lobby = copy room.lobby
    for seat in Seat.all { lobby.tell(seat, "") }
    expect lobby.outputs.count(output => output == :say(client, "")) <= 1
  }
}

test "the day after the last is the first" {
  var room = Room.new(:made_up, 9999)
  room.start_day(room.next_day())
  expect room.day_number == 1
}
