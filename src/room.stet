// The room where the duel is played. It joins the lobby to the duel, and answers each client's
// lines. It knows nothing of sockets, and is given the time and its random keys.
part proofs/days, proofs/results, proofs/seats, proofs/secrecy, proofs/terms

import ./command { Command, Move, Name, ParseError }
import ./duel { Duel, Phase, Seat }
import ./help
import ./lobby { ClientId, Decision, Lobby, Output }
import ./plan { Plan, is_all_legal }
import ./play
import ./schedule { Schedule }
import ./score { penalty }
import ./scoreboard
import ./timetable { DayNumber }

// Something that a client did.
pub type Event = connect | disconnect | command(Command) | typo(ParseError)

// Returns none for a blank line.
pub fn Event.of_line(line: Str) -> Event? {
  parsed = command.parse(line) catch error { return :typo(error) }
  :command(try parsed)
}

pub type Room { schedule: Schedule, day_number: DayNumber, duel: Duel, lobby: Lobby = Lobby.new() }
  claim @day_number <= @schedule.day_count()
  claim every seat: Seat {
    if @lobby.request_at(seat) is some(day) { day <= @schedule.day_count() }
  }
  // The duel has the legs and the rules that the schedule gives its day.
  claim if @schedule is :own(days) { identical(@duel.day, days[@day_number - 1]) }
  // Until the reveal, an open seat has no plan for a newcomer to read, and hasn't committed.
  claim @duel.is_revealed() or @lobby.is_taken(:first) or @duel.is_blank(:first)
  claim @duel.is_revealed() or @lobby.is_taken(:second) or @duel.is_blank(:second)

// Whether nothing is left over from an earlier event.
pub spec fn Room.is_idle(self) -> Bool { @lobby.outputs.size == 0 }

pub fn Room.new(take schedule: Schedule, day_number: DayNumber) -> Room {
  proved require day_number <= schedule.day_count()
  claim result.is_idle()
  claim identical(result.schedule, schedule) and result.day_number == day_number

  duel = Duel.new(schedule.day(day_number))
  Room { schedule, day_number, duel }
}

// This is the only way into the room, and its result is all that clients are sent.
pub fn Room.handle(
  edit self,
  client: ClientId,
  event: Event,
  now: MonotonicTime,
  new_key: fn() -> Text,
) -> List<Output> uses nothing {
  proved require @is_idle()
  claim @is_idle()

  // A move that doesn't commit is answered only to its sender, and changes only the sender's plan.
  claim every seat: Seat {
    if event is :command(:play(_))
        and (old @lobby).seats(client, seat)
        and @duel.has_committed(seat) == (old self).duel.has_committed(seat) {
      result.size == 1
        and result[0] is :say(receiver, _)
        and receiver == client
        and @differs_only_in_plan(old self, seat)
    }
  }

  match event {
    :connect => @lobby.connect(client)
    :disconnect => @lobby.disconnect(client, now, is_waiting: @waiting_client() == client)
    :command(order) => @obey(client, order, now, new_key)
    :typo(:unknown_command) => @lobby.say(client, "error: unknown command. Type help for a list")
    :typo(:usage(form)) => @lobby.say(client, "error: {form}")
  }

  @lobby.take_outputs()
}

fn Room.obey(
  edit self,
  client: ClientId,
  order: Command,
  now: MonotonicTime,
  new_key: fn() -> Text,
) {
  claim every seat: Seat {
    order is :resume(_)
      or (old self).gives_up(seat, client, :command(order), now)
      or @lobby.has_same_holder(old @lobby, seat)
  }

  match (order, @lobby.seat_of(client)) {
    (:help, _) => @lobby.say(client, help.commands)
    (:rules, _) => @lobby.say(client, help.rules(@duel.day.rules))
    (:join(name), none) => @join(client, name, now, new_key())
    (:resume(key), none) => @resume(client, key)
    (:join(_) | :resume(_), some(_)) => @lobby.say(client, "error: you already have a seat")
    (:play(move), some(seat)) => @play(seat, move)
    (:result, some(seat)) => @lobby.show_result(seat)
    (:again, some(seat)) => @ask_for_next_day(seat)
    (:day(digits), some(seat)) => @ask_for_day(seat, digits)
    (:play(_) | :result | :again | :day(_), none) =>
      @lobby.say(client, "error: you need a seat first. Type join NAME")
    (:quit, _) => @quit(client)
  }
}

// Seats

// The connection of the planner who has committed and is waiting for the reveal, if there is one.
pub fn Room.waiting_client(self) -> ClientId? {
  claim every client: ClientId {
    (result == client)
      == ((@awaits_reveal(:first) and @lobby.seats(client, :first))
        or (@awaits_reveal(:second) and @lobby.seats(client, :second)))
  }

  @lobby.client_at(try Seat.all.first_where(seat => @duel.is_waiting(seat)))
}

fn Room.join(edit self, client: ClientId, name: Name, now: MonotonicTime, key: Str) {
  proved require not @lobby.seats(client, :first) and not @lobby.seats(client, :second)
  claim (old self).is_free(:first, now) or @keeps_planner(old self, :first)
  claim (old self).is_free(:second, now) or @keeps_planner(old self, :second)
  claim if @has_new_day(old self) { @duel.is_blank(:first) and @duel.is_blank(:second) }
  claim @keeps_only_live_requests(old self, now)
  claim if not (old @duel).is_revealed() { @discards_only_lapsed_plans(old self, now) }
  claim if @has_new_day(old self)
      and not @lobby.seats(client, :first)
      and not @lobby.seats(client, :second) {
    every each: Seat {
      not @lobby.is_taken(each) or (old @lobby).request_at(each) == @day_number
    }
  }

  // A seat's hold only matters once somebody wants to sit down, so it needs no timer.
  @free_lapsed_seats(now)
  seat = @lobby.join(client, name, key) else return

  // A newcomer has no part in a duel that's over.
  if @duel.is_revealed() { @start_day(@next_day()) } else { @lobby.tell(seat, @situation(seat)) }
}

fn Room.resume(edit self, client: ClientId, key: Str) {
  proved require not @lobby.seats(client, :first) and not @lobby.seats(client, :second)

  seat = @lobby.resume(client, key) else return
  @lobby.tell(seat, @situation(seat))
  @lobby.tell_rival_request(seat)
}

fn Room.quit(edit self, client: ClientId) {
  if @lobby.seat_of(client) is some(seat) {
    @vacate(seat)
    @grant_lone_request()
  }

  @lobby.dismiss(client, "Goodbye.")
}

fn Room.free_lapsed_seats(edit self, now: MonotonicTime) {
  claim every seat: Seat {
    if (old self).is_free(seat, now) {
      not @lobby.is_taken(seat)
    } else {
      @keeps_planner(old self, seat)
    }
  }

  claim @keeps_only_live_requests(old self, now)
  claim if not (old @duel).is_revealed() {
    @discards_only_lapsed_plans(old self, now) and identical(@lobby, (old self).freed_lobby(now))
  }

  claim if (old @duel).is_revealed() and not identical(@duel, old @duel) {
    every seat: Seat {
      @duel.is_blank(seat)
        and (not @lobby.is_taken(seat) or (old @lobby).request_at(seat) == @day_number)
    }
  }

  if @has_lapsed(:first, now) { @vacate(:first) }
  if @has_lapsed(:second, now) { @vacate(:second) }
  @grant_lone_request()
}

// A committed plan holds its seat until the reveal, however long its planner is away.
fn Room.has_lapsed(self, seat: Seat, now: MonotonicTime) -> Bool {
  @lobby.is_overdue(seat, now) and not @duel.is_waiting(seat)
}

fn Room.vacate(edit self, seat: Seat) {
  claim not @lobby.is_taken(seat) and @keeps_planner(old self, seat.rival())
  claim if not (old @duel).is_revealed() {
    identical(@lobby, vacated(old @lobby, seat))
      and (@lobby.request_at(seat.rival()) is none or not (old @lobby).is_taken(seat))
      and @day_number == old @day_number
      and @duel.has_same_side(old @duel, seat.rival())
      and identical(@duel.plan_at(seat), Plan.new(@duel.day))
      and not @duel.has_committed(seat)
  }

  claim if (old @duel).is_revealed() {
    identical(@duel, old @duel)
      and @lobby.request_at(seat.rival()) == (old @lobby).request_at(seat.rival())
  }

  @duel.vacate(seat)
  @lobby.vacate(seat, @duel.is_revealed())
}

// Playing

fn Room.play(edit self, seat: Seat, move: Move) {
  require @lobby.is_taken(seat)
  claim every each: Seat { @lobby.request_at(each) == (old @lobby).request_at(each) }
  claim not @has_new_day(old self) and @duel.has_same_side(old @duel, seat.rival())
  claim if @lobby.client_at(seat) is not none
      and @duel.has_committed(seat) == (old @duel).has_committed(seat) {
    @lobby.has_only_told(old @lobby, seat) and @duel.looks_the_same(old @duel, seat.rival())
  }

  had_committed = @duel.has_committed(seat)
  @lobby.tell(seat, play.respond(edit @duel, seat, move))
  if had_committed or not @duel.has_committed(seat) { return }

  @lobby.tell(seat.rival(), "* {@lobby.name(seat)} has committed")
  @announce_result(:first)
  @announce_result(:second)
}

// Sends the planner both plans and their scores, if the duel is revealed.
fn Room.announce_result(edit self, seat: Seat) {
  proved require not @duel.is_revealed() or (@lobby.is_taken(:first) and @lobby.is_taken(:second))
  claim identical(@duel, old @duel)
  claim if not @duel.is_revealed() { identical(self, old self) }
  claim if @duel.is_revealed() { @has_verdict(seat) }
  claim (old @lobby).outputs.is_prefix_of(@lobby.outputs)
  claim @lobby.result_at(seat.rival()) == (old @lobby).result_at(seat.rival())
  claim every each: Seat { @lobby.has_same_holder(old @lobby, each) }
  claim every each: Seat { @lobby.request_at(each) == (old @lobby).request_at(each) }

  :revealed(mine, theirs) = @duel.view(seat) else return
  board = scoreboard.render(@lobby.name(seat), mine, @lobby.name(seat.rival()), theirs)
  @lobby.announce_result(seat, board)
}

// Changing the day

fn Room.ask_for_next_day(edit self, seat: Seat) {
  require @lobby.is_taken(seat)
  claim if @has_new_day(old self) {
    @day_number == (old self).day_after() and (old @lobby).agrees_to(seat.rival(), @day_number)
  }

  claim @keeps_planner(old self, :first) and @keeps_planner(old self, :second)

  day = @next_day()
  if @lobby.answer_again(seat, day, @duel.phase()) is :start_day { @start_day(day) }
}

fn Room.ask_for_day(edit self, seat: Seat, digits: Str) {
  require @lobby.is_taken(seat)
  claim if @has_new_day(old self) {
    digits.to_int() == @day_number
      and (old @lobby).agrees_to(seat.rival(), @day_number)
      and every each: Seat {
        @duel.is_blank(each)
          and @lobby.request_at(each) is none
          and not (old self).awaits_reveal(each)
      }
  } else {
    identical(@duel, old @duel)
  }

  claim if @lobby.request_at(seat) is some(day) {
    (old @lobby).request_at(seat) == day or digits.to_int() == day
  }

  claim @lobby.request_at(seat.rival())
    == if @has_new_day(old self) { none } else { (old @lobby).request_at(seat.rival()) }
  claim @keeps_planner(old self, :first) and @keeps_planner(old self, :second)
  claim if not (old @duel).is_revealed() and @schedule.find(digits) is some(day) {
    (lobby, decision) = (old self).answer(seat, day)
    if decision is :start_day {
      @day_number == day
        and identical(@duel, Duel.new(@schedule.day(day)))
        and identical(@lobby, announced(lobby, day, @duel.day.legs.size()))
    } else {
      not @has_new_day(old self) and identical(@lobby, lobby)
    }
  }

  day = @schedule.find(digits) else {
    last = @schedule.day_count()
    return @lobby.tell(seat, "error: there is no day {digits}, since the last is day {last}")
  }

  if @lobby.answer_day(seat, day, @day_number, @duel.phase()) is :start_day { @start_day(day) }
}

// After the reveal, a planner may have been waiting only for a rival who has now left.
fn Room.grant_lone_request(edit self) {
  claim if (old @duel).is_revealed() and (old @lobby).lone_request() is some(day) {
    @day_number == day and not @duel.is_revealed()
  } else {
    identical(self, old self)
  }

  claim @keeps_planner(old self, :first) and @keeps_planner(old self, :second)

  if @duel.is_revealed() and @lobby.lone_request() is some(day) { @start_day(day) }
}

fn Room.next_day(self) -> DayNumber { @day_number % @schedule.day_count() + 1 }

fn Room.start_day(edit self, day: DayNumber) {
  proved require day <= @schedule.day_count()
  claim @day_number == day and not @duel.is_revealed()
  claim @keeps_planner(old self, :first) and @keeps_planner(old self, :second)
  claim every each: Seat { @duel.is_blank(each) and @lobby.request_at(each) is none }
  claim identical(@duel, Duel.new(@schedule.day(day)))
  claim identical(@lobby, announced(old @lobby, day, @duel.day.legs.size()))

  @day_number = day
  @duel = Duel.new(@schedule.day(day))
  @lobby.announce_day(day, @duel.day.legs.size())
}

fn Room.situation(self, seat: Seat) -> Text {
  @lobby.describe_day(seat, @day_number, @duel.day.legs.size(), @duel.phase())
}
