// The room where the duel is played. It seats two planners and answers each client's lines, and
// knows nothing of sockets.
import ./command { Move, Name }
import ./duel { Duel, Seat }
import ./play
import ./scoreboard
import ./timetable { DayNumber, day_count }

pub type ClientId = distinct Int

// Something for the server to do. A text has no final newline.
pub type Output = say(ClientId, Text) | hang_up(ClientId)

type Planner { name: Name, client: ClientId }

pub type Room {
  day_number: DayNumber,
  duel: Duel,
  planners: [Planner?; 2] = [none, none],
  outputs: Deque<Output> = Deque(),
}

pub fn Room.new(day_number: DayNumber) -> Room {
  Room { day_number, duel: Duel.new(timetable.flight_day(day_number)) }
}

pub fn Room.next_output(edit self) -> Output? { @outputs.pop_front() }

pub fn Room.connect(edit self, client: ClientId) {
  @say(client, "Welcome to Pairing Duel. Type join NAME to play.")
}

pub fn Room.disconnect(edit self, client: ClientId) {
  if @seat_of(client) is some(seat) { @vacate(seat) }
}

pub fn Room.receive(edit self, client: ClientId, line: Str) {
  parsed = command.parse(line) catch e {
    return match e {
      :unknown_command => @say(client, "error: unknown command")
      :usage(form) => @say(client, "error: {form}")
    }
  }

  match (parsed else return, @seat_of(client)) {
    (:join(name), none) => @join(client, name)
    (:join(_), some(_)) => @say(client, "error: you already have a seat")
    (:play(move), some(seat)) => @play(seat, move)
    (:play(_), none) => @say(client, "error: you need a seat first. Type join NAME")
    (:quit, _) => @dismiss(client, "Goodbye.")
  }
}

// Seats

fn Room.planner(self, seat: Seat) -> edit Planner? { @planners[Int(seat)] }

fn Room.name(self, seat: Seat) -> Name {
  @planner(seat)?.name else panic("a seat that has just played, or was revealed, is taken")
}

fn Room.seat_of(self, client: ClientId) -> Seat? {
  Seat.all.first_where(seat => @planner(seat)?.client == client)
}

fn Room.join(edit self, client: ClientId, name: Name) {
  seat = Seat.all.first_where(each => @planner(each) is none)
    else return @say(client, "error: both seats are taken")
  rival_name = @planner(seat.rival())?.name
  if rival_name is some(taken) and taken.equals_no_case_ascii(name) {
    return @say(client, "error: your rival has that name")
  }

  @planners[Int(seat)] = Planner { name, client }
  @tell(seat.rival(), "* {name} has joined")

  // A newcomer has no part in a duel that's over.
  if @duel.is_revealed() { @start_next_day() } else { @tell(seat, @situation(seat)) }
}

fn Room.vacate(edit self, seat: Seat) {
  planner = @planners[Int(seat)].take() else return
  @duel.vacate(seat)
  @tell(seat.rival(), "* {planner.name} has left, and the seat is open")
}

// Playing

fn Room.play(edit self, seat: Seat, move: Move) {
  had_committed = @duel.has_committed(seat)
  @tell(seat, play.respond(edit @duel, seat, move))
  if had_committed or not @duel.has_committed(seat) { return }

  @tell(seat.rival(), "* {@name(seat)} has committed")
  for each in Seat.all { @show_result(each) }
}

// Sends the planner both plans and their scores, if the duel is revealed.
fn Room.show_result(edit self, seat: Seat) {
  :revealed(mine, theirs) = @duel.view(seat) else return
  @tell(seat, scoreboard.render(@name(seat), mine, @name(seat.rival()), theirs))
}

fn Room.start_next_day(edit self) {
  @day_number = @day_number % day_count + 1
  @duel = Duel.new(timetable.flight_day(@day_number))
  for seat in Seat.all { @tell(seat, @situation(seat)) }
}

fn Room.situation(self, seat: Seat) -> Text {
  rival = match @planner(seat.rival()) {
    none => "You have no rival yet, but you can start planning."
    some(planner) if @duel.has_committed(seat.rival()) =>
      "Your rival, {planner.name}, has committed."
    some(planner) => "Your rival is {planner.name}."
  }

  "Day {@day_number} has {@duel.day.legs.size()} legs. {rival} Type legs to see them."
}

// Output

fn Room.say(edit self, client: ClientId, text: Str) { @outputs.push_back(:say(client, text)) }

fn Room.tell(edit self, seat: Seat, text: Str) {
  if @planner(seat)?.client is some(client) { @say(client, text) }
}

fn Room.dismiss(edit self, client: ClientId, last_words: Str) {
  @say(client, last_words)
  @outputs.push_back(:hang_up(client))
}
