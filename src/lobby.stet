// Who is connected, who has each seat, and what they're about to be sent. The lobby is never given
// the duel, so nothing here can depend on a plan.
import sha256
import ./command { Name }
import ./duel { Phase, Seat }
import ./timetable { DayNumber }

const seat_hold_minutes = 10
pub const max_visitors = 32

pub type ClientId = distinct Int

// Something for the server to do. A text has no final newline.
pub type Output =
  | say(ClientId, Text)
  | request(ClientId, Text)  // news of the rival's request, which a later one may replace
  | hang_up(ClientId)

type Presence = connected(ClientId) | away(since: MonotonicTime)

type Planner {
  name: Name,
  key: Text,  // all that a new connection needs to take over the seat and read its plan
  presence: Presence,
  last_result: Text? = none,  // This outlasts its day, for a planner who was away at the reveal.
  requested_day: DayNumber? = none,
}

fn Planner.client(self) -> ClientId? {
  if @presence is :connected(client) { client } else { none }
}

pub type Lobby {
  planners: [Planner?; 2] = [none, none],
  visitors: List<ClientId> = [],            // the clients with no seat, oldest first
  pub readonly outputs: List<Output> = [],  // the answer to the event that's being handled
}
  // No client has both seats.
  claim not (@planners[0]?.client() is some(client) and @planners[1]?.client() == client)
  // Only these change who has a seat.
  claim every pub method except [disconnect, join, resume, vacate] {
    @has_same_holder(old self, :first) and @has_same_holder(old self, :second)
  }
  // Only these change a request.
  claim every pub method except [vacate, answer_again, answer_day, announce_day] {
    @request_at(:first) == (old self).request_at(:first)
      and @request_at(:second) == (old self).request_at(:second)
  }

pub fn Lobby.new() -> Lobby { Lobby {} }

pub fn Lobby.connect(edit self, client: ClientId) {
  @say(client, "Welcome to Pairing Duel. Type join NAME to play, or help.")

  // Otherwise silent clients could use up the connections, and keep a planner from coming back.
  @visitors.push(client)
  if @visitors.size > max_visitors {
    oldest = @visitors.remove(0)
    @dismiss(oldest, "* too many clients are waiting")
  }
}

// `is_waiting` says whether the client has a committed plan that's waiting for the reveal.
pub fn Lobby.disconnect(edit self, client: ClientId, now: MonotonicTime, is_waiting: Bool) {
  claim every seat: Seat {
    if (old self).seats(client, seat) {
      @key_at(seat) == (old self).key_at(seat) and @is_away_since(seat, now)
    } else {
      @has_same_holder(old self, seat)
    }
  }

  @visitors.retain(visitor => visitor != client)
  seat = @seat_of(client) else return
  @planner(seat).presence = :away(now)
  outlook: Text = if is_waiting {
    "the committed plan is kept"
  } else {
    "has {seat_hold_minutes} minutes to come back"
  }

  @tell(seat.rival(), "* {@name(seat)} is away, and {outlook}")
}

// Seats

fn Lobby.occupant(self, seat: Seat) -> read Planner? { @planners[Int(seat)] }

fn Lobby.planner(self, seat: Seat) -> edit Planner {
  require @is_taken(seat)

  @planners[Int(seat)] else never
}

fn Lobby.seat_where(self, test: fn(Planner) -> Bool) -> Seat? {
  Seat.all.first_where(seat => @occupant(seat) is some(planner) and test(planner))
}

pub fn Lobby.is_taken(self, seat: Seat) -> Bool { @occupant(seat) is not none }

pub fn Lobby.is_overdue(self, seat: Seat, now: MonotonicTime) -> Bool {
  @occupant(seat)?.presence is some(:away(since)) and now - since >= 1m * seat_hold_minutes
}

pub fn Lobby.name(self, seat: Seat) -> Name {
  require @is_taken(seat)

  @planner(seat).name
}

pub fn Lobby.client_at(self, seat: Seat) -> ClientId? { @occupant(seat)?.client() }

pub fn Lobby.seat_of(self, client: ClientId) -> Seat? {
  claim (result == :first) == @seats(client, :first)
  claim (result == :second) == @seats(client, :second)

  @seat_where(planner => planner.client() == client)
}

// Gives the client an open seat, or says why not.
pub fn Lobby.join(edit self, client: ClientId, name: Name, key: Str) -> Seat? {
  proved require not @seats(client, :first) and not @seats(client, :second)
  claim every each: Seat { result == each or @has_same_holder(old self, each) }
  claim if result is some(taken) {
    not (old self).is_taken(taken) and @has_newcomer(taken, client, name, key)
  }

  if @seat_where(planner => planner.name.equals_no_case_ascii(name)) is not none {
    @say(client, "error: that name is taken. If it's yours, type resume KEY")
    return none
  }

  seat = Seat.all.first_where(each => not @is_taken(each)) else {
    @say(client, "error: both seats are taken")
    return none
  }

  @planners[Int(seat)] = Planner { name, key, presence: :connected(client) }
  @visitors.retain(visitor => visitor != client)
  @tell(seat, "Hello, {name}. If you lose your connection, come back with: resume {key}")
  @tell(seat.rival(), "* {name} has joined")
  seat
}

// Gives the client the seat that has this key, or else dismisses it.
pub fn Lobby.resume(edit self, client: ClientId, key: Str) -> Seat? {
  proved require not @seats(client, :first) and not @seats(client, :second)
  claim every each: Seat { result == each or @has_same_holder(old self, each) }
  claim (result is not none)
    == ((old self).key_at(:first) == key or (old self).key_at(:second) == key)
  claim if result is some(taken) {
    (old self).key_at(taken) == key and @key_at(taken) == key and @seats(client, taken)
  }

  seat = @seat_where(planner => sha256.constant_time_eq(planner.key, key)) else {
    @dismiss(client, "error: no seat has that key")
    return none
  }

  // The old connection may be dead without the server having noticed.
  if @planner(seat).client() is some(previous) {
    @dismiss(previous, "* your seat has moved to another connection")
  }

  @planner(seat).presence = :connected(client)
  @visitors.retain(visitor => visitor != client)
  name = @name(seat)
  @tell(seat, "Welcome back, {name}.")
  @tell(seat.rival(), "* {name} is back")
  seat
}

pub fn Lobby.vacate(edit self, seat: Seat, is_revealed: Bool) {
  claim not @is_taken(seat) and @has_same_holder(old self, seat.rival())

  planner = @planners[Int(seat)].take() else return
  if not is_revealed { @drop_request(seat.rival()) }
  @tell(seat.rival(), "* {planner.name} has left, and the seat is open")
}

pub fn Lobby.describe_day(self, seat: Seat, day: DayNumber, leg_count: Int, phase: Phase) -> Text {
  if phase is :revealed { return "Day {day} is over. Type result or again." }

  rival = match @occupant(seat.rival()) {
    none => "You have no rival yet."
    some(planner) if phase == :only_committed(seat.rival()) =>
      "Your rival, {planner.name}, has committed."
    some(planner) if planner.client() is none => "Your rival, {planner.name}, is away."
    some(planner) => "Your rival is {planner.name}."
  }

  next = if phase == :only_committed(seat) { "You have committed." } else { "Type legs to start." }
  "Day {day} has {leg_count.with_noun("leg", "legs")}. {rival} {next}"
}

// After the reveal

pub fn Lobby.announce_result(edit self, seat: Seat, board: Str) {
  require @is_taken(seat)
  claim @result_at(seat) == board and @result_at(seat.rival()) == (old self).result_at(seat.rival())

  @tell(seat, "{board}\nType again to play the next day.")
  @planner(seat).last_result = board
}

pub fn Lobby.show_result(edit self, seat: Seat) {
  require @is_taken(seat)

  @tell(seat, @planner(seat).last_result else "error: you haven't finished a duel yet")
}

// Changing the day

pub fn Lobby.request_at(self, seat: Seat) -> DayNumber? { @occupant(seat)?.requested_day }

// Whether the seat is open, or its planner has asked for this day.
pub fn Lobby.agrees_to(self, seat: Seat, day: DayNumber) -> Bool {
  not @is_taken(seat) or @request_at(seat) == day
}

// The day that's asked for by a planner who has no rival.
pub fn Lobby.lone_request(self) -> DayNumber? {
  if @is_taken(:first) and @is_taken(:second) { return none }
  @request_at(:first) else @request_at(:second)
}

// What the room has to do about a request. If the day is kept, the planner has been told why.
pub type Decision = start_day | keep_day

pub fn Lobby.answer_again(edit self, seat: Seat, next_day: DayNumber, phase: Phase) -> Decision {
  require @is_taken(seat)

  if phase is :revealed { return @request_day(seat, next_day, :again) }
  @tell(seat, "error: this day isn't over yet")
  :keep_day
}

pub fn Lobby.answer_day(
  edit self,
  seat: Seat,
  day: DayNumber,
  current_day: DayNumber,
  phase: Phase,
) -> Decision {
  require @is_taken(seat), @is_taken(seat.rival()) or phase != :only_committed(seat.rival())

  // A new day would discard a committed plan, which has to be revealed.
  until_reveal = "so the day can't change until the reveal"
  if day == current_day and phase is not :revealed {
    @drop_request(seat)
    @tell(seat, "You're staying on day {day}.")
  } else if phase == :only_committed(seat) {
    @tell(seat, "error: your plan is committed, {until_reveal}")
  } else if phase == :only_committed(seat.rival()) and @agrees_to(seat.rival(), day) {
    @tell(seat, "error: {@name(seat.rival())} has committed, {until_reveal}")
  } else {
    return @request_day(seat, day, :day)
  }

  :keep_day
}

// Which command a request was made with.
type Wording = again | day

// The day starts if nobody else has to ask. Otherwise the request replaces any earlier one.
fn Lobby.request_day(edit self, seat: Seat, day: DayNumber, wording: Wording) -> Decision {
  require @is_taken(seat)

  if @agrees_to(seat.rival(), day) { return :start_day }

  had_asked = replace(edit @planner(seat).requested_day, day) == day
  title: Text = if wording is :again { "The next day" } else { "Day {day}" }
  words: Text = if wording is :again { "again" } else { "day {day}" }
  @tell(seat, "{title} starts when {@name(seat.rival())} types {words}.")
  if not had_asked and @client_at(seat.rival()) is some(rival) {
    @outputs.push(:request(rival, request_news(@name(seat), words)))
  }

  :keep_day
}

// This is for a planner who comes back, and may have missed the news.
pub fn Lobby.tell_rival_request(edit self, seat: Seat) {
  day = @request_at(seat.rival()) else return
  @tell(seat, request_news(@name(seat.rival()), "day {day}"))
}

fn request_news(asker: Name, words: Str) -> Text { "* {asker} wants to play {words}" }

fn Lobby.drop_request(edit self, seat: Seat) {
  if @is_taken(seat) { @planner(seat).requested_day = none }
}

pub fn Lobby.announce_day(edit self, day: DayNumber, leg_count: Int) {
  claim every each: Seat {
    @result_at(each) == (old self).result_at(each) and @request_at(each) is none
  }

  @drop_request(:first)
  @drop_request(:second)
  @tell(:first, @describe_day(:first, day, leg_count, :nobody_committed))
  @tell(:second, @describe_day(:second, day, leg_count, :nobody_committed))
}

// Output

pub fn Lobby.say(edit self, client: ClientId, text: Str) { @outputs.push(:say(client, text)) }

pub fn Lobby.tell(edit self, seat: Seat, text: Str) {
  if @client_at(seat) is some(client) { @say(client, text) }
}

pub fn Lobby.dismiss(edit self, client: ClientId, last_words: Str) {
  @say(client, last_words)
  @outputs.push(:hang_up(client))
}

pub fn Lobby.take_outputs(edit self) -> List<Output> { replace(edit @outputs, []) }

// Terms for claims

// Whether this is the connection of the planner at this seat.
pub spec fn Lobby.seats(self, client: ClientId, seat: Seat) -> Bool {
  @planners[Int(seat)] is some(planner) and planner.presence == :connected(client)
}

pub spec fn Lobby.is_away_since(self, seat: Seat, since: MonotonicTime) -> Bool {
  @planners[Int(seat)]?.presence == :away(since)
}

// Whether the seat is open, or its planner has been away for ten minutes.
pub spec fn Lobby.is_free(self, seat: Seat, now: MonotonicTime) -> Bool {
  planner = @planners[Int(seat)] else return true
  planner.presence is :away(since) and now - since >= 10m
}

pub spec fn Lobby.has_same_holder(self, other: Lobby, seat: Seat) -> Bool {
  @key_at(seat) == other.key_at(seat)
    and @name_at(seat) == other.name_at(seat)
    and @planners[Int(seat)]?.presence == other.planners[Int(seat)]?.presence
}

pub spec fn Lobby.has_newcomer(self, seat: Seat, client: ClientId, name: Str, key: Str) -> Bool {
  @seats(client, seat)
    and @name_at(seat) == name
    and @key_at(seat) == key
    and @result_at(seat) is none
}

// Whether all that has changed is that this seat's planner is sent one more text.
pub spec fn Lobby.has_only_told(self, before: Lobby, seat: Seat) -> Bool {
  identical((@planners, @visitors), (before.planners, before.visitors))
    and @outputs.size == before.outputs.size + 1
    and @outputs[before.outputs.size] is :say(receiver, _)
    and @seats(receiver, seat)
}

pub spec fn Lobby.name_at(self, seat: Seat) -> Text? { @planners[Int(seat)]?.name }
pub spec fn Lobby.key_at(self, seat: Seat) -> Text? { @planners[Int(seat)]?.key }
pub spec fn Lobby.result_at(self, seat: Seat) -> Text? { @planners[Int(seat)]?.last_result }
