// The room where the duel is played. It seats two planners and answers each client's lines. It
// knows nothing of sockets, and is given the time and its random keys.
part proofs/secrecy

import sha256
import ./command { Command, Move, Name, ParseError }
import ./duel { Duel, Seat }
import ./help
import ./plan { is_all_legal }
import ./play
import ./scoreboard
import ./timetable { DayNumber, day_count }

const seat_hold_minutes = 10
const max_visitors = 32

pub type ClientId = distinct Int

// Something that a client did.
pub type Event = connect | disconnect | command(Command) | typo(ParseError)

// Returns none for a blank line.
pub fn Event.of_line(line: Str) -> Event? {
  parsed = command.parse(line) catch error { return :typo(error) }
  :command(try parsed)
}

// Something for the server to do. A text has no final newline.
pub type Output = say(ClientId, Text) | hang_up(ClientId)

type Presence = connected(ClientId) | away(since: MonotonicTime)

type Planner {
  name: Name,
  key: Text,  // all that a new connection needs to take over the seat and read its plan
  presence: Presence,
  last_result: Text? = none,  // This outlasts its day, for a planner who was away at the reveal.
  wants_next_day: Bool = false,
}

fn Planner.client(self) -> ClientId? {
  if @presence is :connected(client) { client } else { none }
}

fn Planner.is_overdue(self, now: MonotonicTime) -> Bool {
  @presence is :away(since) and now - since >= 1m * seat_hold_minutes
}

pub type Room {
  day_number: DayNumber,
  duel: Duel,
  planners: [Planner?; 2] = [none, none],
  visitors: List<ClientId> = [],  // the clients with no seat, oldest first
  outputs: List<Output> = [],     // the answer to the event that's being handled
}
  // Until the reveal, an open seat has no plan for a newcomer to read, and hasn't committed.
  claim @duel.is_revealed() or @planners[0] is not none or @duel.is_blank(:first)
  claim @duel.is_revealed() or @planners[1] is not none or @duel.is_blank(:second)
  // No client has both seats.
  claim not (@planners[0]?.client() is some(client) and @planners[1]?.client() == client)

// Whether this is the connection of the planner at this seat.
spec fn Room.seats(self, client: ClientId, seat: Seat) -> Bool {
  @planners[Int(seat)] is some(planner) and planner.presence == :connected(client)
}

// Whether nothing is left over from an earlier event.
pub spec fn Room.is_idle(self) -> Bool { @outputs.size == 0 }

pub fn Room.new(day_number: DayNumber) -> Room {
  claim result.is_idle()

  Room { day_number, duel: Duel.new(timetable.flight_day(day_number)) }
}

// This is the only way into the room, and its result is all that comes out.
pub fn Room.handle(
  edit self,
  client: ClientId,
  event: Event,
  now: MonotonicTime,
  new_key: fn() -> Text,
) -> List<Output> uses nothing {
  proved require @is_idle()
  claim @is_idle()

  // A move that doesn't commit is answered only to its sender, and changes only the sender's plan.
  claim every seat: Seat {
    if event is :command(:play(_))
        and (old self).seats(client, seat)
        and @duel.has_committed(seat) == (old self).duel.has_committed(seat) {
      result.size == 1
        and result[0] is :say(receiver, _)
        and receiver == client
        and @differs_only_in_plan(old self, seat)
    }
  }

  match event {
    :connect => @connect(client)
    :disconnect => @disconnect(client, now)
    :command(order) => @obey(client, order, now, new_key)
    :typo(:unknown_command) => @say(client, "error: unknown command. Type help for a list")
    :typo(:usage(form)) => @say(client, "error: {form}")
  }

  replace(edit @outputs, [])
}

fn Room.connect(edit self, client: ClientId) {
  @say(client, "Welcome to Pairing Duel. Type join NAME to play, or help.")

  // Otherwise silent clients could use up the connections, and keep a planner from coming back.
  @visitors.push(client)
  if @visitors.size > max_visitors {
    oldest = @visitors.remove(0)
    @dismiss(oldest, "* too many clients are waiting")
  }
}

fn Room.disconnect(edit self, client: ClientId, now: MonotonicTime) {
  @visitors.retain(visitor => visitor != client)
  seat = @seat_of(client) else return
  @planner(seat).presence = :away(now)
  @tell(
    seat.rival(),
    "* {@planner(seat).name} is away, and has {seat_hold_minutes} minutes to come back",
  )
}

fn Room.obey(
  edit self,
  client: ClientId,
  order: Command,
  now: MonotonicTime,
  new_key: fn() -> Text,
) {
  match (order, @seat_of(client)) {
    (:help, _) => @say(client, help.commands)
    (:rules, _) => @say(client, help.rules())
    (:join(name), none) => @join(client, name, now, new_key())
    (:resume(key), none) => @resume(client, key)
    (:join(_) | :resume(_), some(_)) => @say(client, "error: you already have a seat")
    (:play(move), some(seat)) => @play(seat, move)
    (:result, some(seat)) => @show_result(seat)
    (:again, some(seat)) => @ask_for_next_day(seat)
    (:play(_) | :result | :again, none) =>
      @say(client, "error: you need a seat first. Type join NAME")
    (:quit, seat) => {
      if seat is some(taken) { @vacate(taken) }
      @dismiss(client, "Goodbye.")
    }
  }
}

// Seats

fn Room.occupant(self, seat: Seat) -> read Planner? { @planners[Int(seat)] }

fn Room.planner(self, seat: Seat) -> edit Planner {
  require @occupant(seat) is not none

  @planners[Int(seat)] else never
}

fn Room.seat_where(self, test: fn(Planner) -> Bool) -> Seat? {
  Seat.all.first_where(seat => @occupant(seat) is some(planner) and test(planner))
}

fn Room.seat_of(self, client: ClientId) -> Seat? {
  claim (result == :first) == @seats(client, :first)
  claim (result == :second) == @seats(client, :second)

  @seat_where(planner => planner.client() == client)
}

fn Room.join(edit self, client: ClientId, name: Name, now: MonotonicTime, key: Str) {
  proved require @seat_of(client) is none

  // A seat's hold only matters once somebody wants to sit down, so it needs no timer.
  for each in Seat.all {
    if @occupant(each) is some(planner) and planner.is_overdue(now) { @vacate(each) }
  }

  if @seat_where(planner => planner.name.equals_no_case_ascii(name)) is not none {
    return @say(client, "error: that name is taken. If it's yours, type resume KEY")
  }

  seat = Seat.all.first_where(each => @occupant(each) is none)
    else return @say(client, "error: both seats are taken")
  @planners[Int(seat)] = Planner { name, key, presence: :connected(client) }
  @visitors.retain(visitor => visitor != client)
  @tell(seat, "Hello, {name}. If you lose your connection, come back with: resume {key}")
  @tell(seat.rival(), "* {name} has joined")

  // A newcomer has no part in a duel that's over.
  if @duel.is_revealed() { @start_next_day() } else { @tell(seat, @situation(seat)) }
}

fn Room.resume(edit self, client: ClientId, key: Str) {
  proved require @seat_of(client) is none

  seat = @seat_where(planner => sha256.constant_time_eq(planner.key, key))
    else return @dismiss(client, "error: no seat has that key")

  // The old connection may be dead without the server having noticed.
  if @planner(seat).client() is some(previous) {
    @dismiss(previous, "* your seat has moved to another connection")
  }

  @planner(seat).presence = :connected(client)
  @visitors.retain(visitor => visitor != client)
  name = @planner(seat).name
  @tell(seat, "Welcome back, {name}.\n{@situation(seat)}")
  @tell(seat.rival(), "* {name} is back")
}

fn Room.vacate(edit self, seat: Seat) {
  planner = @planners[Int(seat)].take() else return
  @duel.vacate(seat)
  @tell(seat.rival(), "* {planner.name} has left, and the seat is open")
}

// Playing

fn Room.play(edit self, seat: Seat, move: Move) {
  require @occupant(seat) is not none

  had_committed = @duel.has_committed(seat)
  @tell(seat, play.respond(edit @duel, seat, move))
  if had_committed or not @duel.has_committed(seat) { return }

  @tell(seat.rival(), "* {@planner(seat).name} has committed")
  for each in Seat.all { @announce_result(each) }
}

// Sends the planner both plans and their scores, if the duel is revealed.
fn Room.announce_result(edit self, seat: Seat) {
  proved require not @duel.is_revealed() or (@planners[0] is not none and @planners[1] is not none)

  :revealed(mine, theirs) = @duel.view(seat) else return
  board = scoreboard.render(@planner(seat).name, mine, @planner(seat.rival()).name, theirs)
  @tell(seat, "{board}\nType again to play the next day.")
  @planner(seat).last_result = board
}

fn Room.show_result(edit self, seat: Seat) {
  require @occupant(seat) is not none

  @tell(seat, @planner(seat).last_result else "error: you haven't finished a duel yet")
}

fn Room.ask_for_next_day(edit self, seat: Seat) {
  require @occupant(seat) is not none

  if not @duel.is_revealed() { return @tell(seat, "error: this day isn't over yet") }

  had_asked = replace(edit @planner(seat).wants_next_day, true)
  if @occupant(seat.rival()) is some(rival) and not rival.wants_next_day {
    @tell(seat, "The next day starts when {rival.name} types again.")
    if not had_asked {
      @tell(seat.rival(), "* {@planner(seat).name} wants to play again")
    }
  } else {
    @start_next_day()
  }
}

fn Room.start_next_day(edit self) {
  @day_number = @day_number % day_count + 1
  @duel = Duel.new(timetable.flight_day(@day_number))
  for seat in Seat.all {
    if @occupant(seat) is none { continue }
    @planner(seat).wants_next_day = false
    @tell(seat, @situation(seat))
  }
}

fn Room.situation(self, seat: Seat) -> Text {
  if @duel.is_revealed() { return "Day {@day_number} is over. Type result or again." }

  rival = describe_rival(@planners[Int(seat.rival())], @duel.has_committed(seat.rival()))
  next = if @duel.has_committed(seat) { "You have committed." } else { "Type legs to start." }
  "Day {@day_number} has {@duel.day.legs.size()} legs. {rival} {next}"
}

fn describe_rival(rival: Planner?, has_committed: Bool) -> Text {
  match rival {
    none => "You have no rival yet."
    some(planner) if has_committed => "Your rival, {planner.name}, has committed."
    some(planner) if planner.client() is none => "Your rival, {planner.name}, is away."
    some(planner) => "Your rival is {planner.name}."
  }
}

// Output

fn Room.say(edit self, client: ClientId, text: Str) { @outputs.push(:say(client, text)) }

fn Room.tell(edit self, seat: Seat, text: Str) {
  if @occupant(seat)?.client() is some(client) { @say(client, text) }
}

fn Room.dismiss(edit self, client: ClientId, last_words: Str) {
  @say(client, last_words)
  @outputs.push(:hang_up(client))
}
