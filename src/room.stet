// The room where the duel is played. It joins the lobby to the duel, and answers each client's
// lines. It knows nothing of sockets, and is given the time and its random keys.
//
// Each claim on a step here names the rule in NOTES.md whose proof it serves. Those proofs are in
// proofs/: secrecy.stet has rule 3, seats.stet 4 and 6, results.stet 5, and days.stet 1, 2, 9 and
// 10. The claims' terms are defined in proofs/terms.stet.
part proofs/days, proofs/results, proofs/seats, proofs/secrecy, proofs/terms

import ./command { Command, Move, Name, ParseError }
import ./duel { Duel, Phase, Seat }
import ./help
import ./lobby { ClientId, Decision, Lobby, Output }
import ./plan { Plan, is_all_legal }
import ./play
import ./schedule { Schedule }
import ./score { penalty }
import ./scoreboard
import ./timetable { DayNumber }

// Something that a client did.
pub type Event = connect | disconnect | command(Command) | typo(ParseError)

// Returns none for a blank line.
pub fn Event.of_line(line: Str) -> Event? {
  parsed = command.parse(line) catch error { return :typo(error) }
  :command(try parsed)
}

pub type Room { schedule: Schedule, day_number: DayNumber, duel: Duel, lobby: Lobby = Lobby.new() }
  claim @day_number <= @schedule.day_count()
  claim every seat: Seat {
    if @lobby.request_at(seat) is some(day) { day <= @schedule.day_count() }
  }
  // Rule 1. The duel has the legs and the rules that the schedule gives its day.
  claim if @schedule is :own(days) { identical(@duel.day, days[@day_number - 1]) }
  // Rule 6. Until the reveal, an open seat has no plan for a newcomer to read, and hasn't
  // committed.
  claim @duel.is_revealed() or @lobby.is_taken(:first) or @duel.is_blank(:first)
  claim @duel.is_revealed() or @lobby.is_taken(:second) or @duel.is_blank(:second)

// Whether nothing is left over from an earlier event.
pub spec fn Room.is_idle(self) -> Bool { @lobby.outputs.size == 0 }

pub fn Room.new(take schedule: Schedule, day_number: DayNumber) -> Room {
  proved require day_number <= schedule.day_count()
  claim result.is_idle()
  claim identical(result.schedule, schedule) and result.day_number == day_number

  duel = Duel.new(schedule.day(day_number))
  Room { schedule, day_number, duel }
}

// This is the only way into the room, and its result is all that clients are sent.
pub fn Room.handle(
  edit self,
  client: ClientId,
  event: Event,
  now: MonotonicTime,
  new_key: fn() -> Text,
) -> List<Output> uses nothing {
  proved require @is_idle()
  claim @is_idle()
  claim @keeps_a_move_private(old self, client, event, result)  // rule 3

  match event {
    :connect => @lobby.connect(client)
    :disconnect => @lobby.disconnect(client, now, is_waiting: @waiting_client() == client)
    :command(order) => @obey(client, order, now, new_key)
    :typo(:unknown_command) => @lobby.say(client, "error: unknown command. Type help for a list")
    :typo(:usage(form)) => @lobby.say(client, "error: {form}")
  }

  @lobby.take_outputs()
}

fn Room.obey(
  edit self,
  client: ClientId,
  order: Command,
  now: MonotonicTime,
  new_key: fn() -> Text,
) {
  claim order is :resume(_) or @keeps_holders(old self, client, :command(order), now)  // rule 6

  match (order, @lobby.seat_of(client)) {
    (:help, _) => @lobby.say(client, help.commands)
    (:rules, _) => @lobby.say(client, help.rules(@duel.day.rules))
    (:join(name), none) => @join(client, name, now, new_key())
    (:resume(key), none) => @resume(client, key)
    (:join(_) | :resume(_), some(_)) => @lobby.say(client, "error: you already have a seat")
    (:play(move), some(seat)) => @play(seat, move)
    (:result, some(seat)) => @lobby.show_result(seat)
    (:again, some(seat)) => @ask_for_next_day(seat)
    (:day(digits), some(seat)) => @ask_for_day(seat, digits)
    (:play(_) | :result | :again | :day(_), none) =>
      @lobby.say(client, "error: you need a seat first. Type join NAME")
    (:quit, _) => @quit(client)
  }
}

// Seats

// The connection of the planner who has committed and is waiting for the reveal, if there is one.
pub fn Room.waiting_client(self) -> ClientId? {
  // The server relies on this, to keep just that connection open through any silence.
  claim every client: ClientId { (result == client) == @has_waiting_client(client) }

  @lobby.client_at(try Seat.all.first_where(seat => @duel.is_waiting(seat)))
}

fn Room.join(edit self, client: ClientId, name: Name, now: MonotonicTime, key: Str) {
  proved require not @lobby.seats(client, :first) and not @lobby.seats(client, :second)
  claim @keeps_held_seats(old self, now)                     // rules 6 and 10
  claim @seats_only_a_newcomer(old self, client, name, key)  // rule 6
  claim if @has_new_day(old self) { @has_blank_plans() }     // rule 6
  claim @discards_only_lapsed_plans(old self, now)           // rules 3 and 4
  claim @keeps_only_live_requests(old self, now)             // rule 9
  claim @changes_day_as_a_join_may(old self, client)         // rule 9

  // A seat's hold only matters once somebody wants to sit down, so it needs no timer.
  @free_lapsed_seats(now)
  seat = @lobby.join(client, name, key) else return

  // A newcomer has no part in a duel that's over.
  if @duel.is_revealed() { @start_day(@next_day()) } else { @lobby.tell(seat, @situation(seat)) }
}

fn Room.resume(edit self, client: ClientId, key: Str) {
  proved require not @lobby.seats(client, :first) and not @lobby.seats(client, :second)

  seat = @lobby.resume(client, key) else return
  @lobby.tell(seat, @situation(seat))
  @lobby.tell_rival_request(seat)
}

fn Room.quit(edit self, client: ClientId) {
  if @lobby.seat_of(client) is some(seat) {
    @vacate(seat)
    @grant_lone_request()
  }

  @lobby.dismiss(client, "Goodbye.")
}

fn Room.free_lapsed_seats(edit self, now: MonotonicTime) {
  claim @has_only_held_seats(old self, now)         // rules 6 and 10
  claim @discards_only_lapsed_plans(old self, now)  // rules 3 and 4
  claim @has_freed_lobby(old self, now)             // rule 3
  claim @keeps_only_live_requests(old self, now)    // rule 9
  claim @ends_reveal_only_as_asked(old self)        // rule 9

  if @has_lapsed(:first, now) { @vacate(:first) }
  if @has_lapsed(:second, now) { @vacate(:second) }
  @grant_lone_request()
}

// A committed plan holds its seat until the reveal, however long its planner is away.
fn Room.has_lapsed(self, seat: Seat, now: MonotonicTime) -> Bool {
  @lobby.is_overdue(seat, now) and not @duel.is_waiting(seat)
}

fn Room.vacate(edit self, seat: Seat) {
  claim not @lobby.is_taken(seat) and @keeps_planner(old self, seat.rival())  // rule 6
  claim @discards_only_the_plan_at(old self, seat)                            // rule 4
  claim @has_vacated_lobby(old self, seat)                                    // rule 3
  claim @settles_rival_request(old self, seat)                                // rule 9

  @duel.vacate(seat)
  @lobby.vacate(seat, @duel.is_revealed())
}

// Playing

fn Room.play(edit self, seat: Seat, move: Move) {
  require @lobby.is_taken(seat)
  claim @duel.has_same_side(old @duel, seat.rival())              // rule 4
  claim @tells_only_the_mover(old self, seat)                     // rule 3
  claim @keeps_requests(old self) and not @has_new_day(old self)  // rule 9

  had_committed = @duel.has_committed(seat)
  @lobby.tell(seat, play.respond(edit @duel, seat, move))
  if had_committed or not @duel.has_committed(seat) { return }

  @lobby.tell(seat.rival(), "* {@lobby.name(seat)} has committed")
  @announce_result(:first)
  @announce_result(:second)
}

// Sends the planner both plans and their scores, if the duel is revealed.
fn Room.announce_result(edit self, seat: Seat) {
  proved require not @duel.is_revealed() or (@lobby.is_taken(:first) and @lobby.is_taken(:second))
  claim if @duel.is_revealed() { @has_verdict(seat) } else { identical(self, old self) }  // rule 5
  claim @only_adds_a_result(old self, seat)  // rules 4, 5, 6 and 9

  :revealed(mine, theirs) = @duel.view(seat) else return
  board = scoreboard.render(@lobby.name(seat), mine, @lobby.name(seat.rival()), theirs)
  @lobby.announce_result(seat, board)
}

// Changing the day

fn Room.ask_for_next_day(edit self, seat: Seat) {
  require @lobby.is_taken(seat)
  claim @starts_only_an_agreed_next_day(old self, seat)  // rule 9
  claim @keeps_both_planners(old self)                   // rule 10

  day = @next_day()
  if @lobby.answer_again(seat, day, @duel.phase()) is :start_day { @start_day(day) }
}

fn Room.ask_for_day(edit self, seat: Seat, digits: Str) {
  require @lobby.is_taken(seat)
  claim @starts_only_an_agreed_day(old self, seat, digits)  // rules 4 and 9
  claim @makes_only_this_request(old self, seat, digits)    // rule 9
  claim @keeps_both_planners(old self)                      // rule 10
  claim @does_as_the_lobby_says(old self, seat, digits)     // rule 3

  day = @schedule.find(digits) else {
    last = @schedule.day_count()
    return @lobby.tell(seat, "error: there is no day {digits}, since the last is day {last}")
  }

  if @lobby.answer_day(seat, day, @day_number, @duel.phase()) is :start_day { @start_day(day) }
}

// After the reveal, a planner may have been waiting only for a rival who has now left.
fn Room.grant_lone_request(edit self) {
  claim @grants_just_a_lone_request(old self)  // rule 9
  claim @keeps_both_planners(old self)         // rule 10

  if @duel.is_revealed() and @lobby.lone_request() is some(day) { @start_day(day) }
}

fn Room.next_day(self) -> DayNumber { @day_number % @schedule.day_count() + 1 }

fn Room.start_day(edit self, day: DayNumber) {
  proved require day <= @schedule.day_count()
  claim @is_at_start_of(day)                 // rules 1 and 9
  claim @keeps_both_planners(old self)       // rule 10
  claim @has_announced_lobby(old self, day)  // rule 3

  @day_number = day
  @duel = Duel.new(@schedule.day(day))
  @lobby.announce_day(day, @duel.day.legs.size())
}

fn Room.situation(self, seat: Seat) -> Text {
  @lobby.describe_day(seat, @day_number, @duel.day.legs.size(), @duel.phase())
}
