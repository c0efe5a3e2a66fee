// The terms that the room's claims are written in. In each, `before` is the room as it was.
//
// Some of these look like the room's own code, as `day_after` looks like `next_day`, and `is_free`
// like `has_lapsed`. Keep them apart, or one slip would change both the code and its check.
part of room

// Seats

spec fn Room.awaits_reveal(self, seat: Seat) -> Bool {
  @duel.has_committed(seat) and not @duel.has_committed(seat.rival())
}

spec fn Room.has_waiting_client(self, client: ClientId) -> Bool {
  (@awaits_reveal(:first) and @lobby.seats(client, :first))
    or (@awaits_reveal(:second) and @lobby.seats(client, :second))
}

// Whether the seat is open, or its planner has been away for ten minutes and has no committed plan
// that's waiting for the reveal.
spec fn Room.is_free(self, seat: Seat, now: MonotonicTime) -> Bool {
  @lobby.is_free(seat, now) and not @awaits_reveal(seat)
}

// Whether the planner quits, or the seat is free when somebody tries to join.
spec fn Room.gives_up(
  self,
  seat: Seat,
  client: ClientId,
  event: Event,
  now: MonotonicTime,
) -> Bool {
  (event is :command(:quit) and @lobby.seats(client, seat))
    or (event is :command(:join(_)) and @is_free(seat, now))
}

// Whether the seat has the same planner as before, with the same key, connection and last result.
spec fn Room.keeps_planner(self, before: Room, seat: Seat) -> Bool {
  @lobby.has_same_holder(before.lobby, seat)
    and @lobby.result_at(seat) == before.lobby.result_at(seat)
}

spec fn Room.keeps_both_planners(self, before: Room) -> Bool {
  @keeps_planner(before, :first) and @keeps_planner(before, :second)
}

// Whether each seat that the event doesn't give up has the same name, key and connection.
spec fn Room.keeps_holders(
  self,
  before: Room,
  client: ClientId,
  event: Event,
  now: MonotonicTime,
) -> Bool {
  every seat: Seat {
    before.gives_up(seat, client, event, now) or @lobby.has_same_holder(before.lobby, seat)
  }
}

// Whether each seat that wasn't free has kept its planner.
spec fn Room.keeps_held_seats(self, before: Room, now: MonotonicTime) -> Bool {
  (before.is_free(:first, now) or @keeps_planner(before, :first))
    and (before.is_free(:second, now) or @keeps_planner(before, :second))
}

// Whether any seat that has changed hands is open, or else is this client's, with nothing to read.
spec fn Room.seats_only_a_newcomer(
  self,
  before: Room,
  client: ClientId,
  name: Str,
  key: Str,
) -> Bool {
  every seat: Seat {
    @lobby.has_same_holder(before.lobby, seat)
      or not @lobby.is_taken(seat)
      or (@lobby.has_newcomer(seat, client, name, key) and @duel.is_blank(seat))
  }
}

// Whether each seat that was free is open, and each of the others has kept its planner.
spec fn Room.has_only_held_seats(self, before: Room, now: MonotonicTime) -> Bool {
  every seat: Seat {
    if before.is_free(seat, now) { not @lobby.is_taken(seat) } else { @keeps_planner(before, seat) }
  }
}

// Plans and results

spec fn Room.has_blank_plans(self) -> Bool { @duel.is_blank(:first) and @duel.is_blank(:second) }

// Whether this seat's plan is discarded and the duel is otherwise the same. A revealed one is
// whole.
spec fn Room.discards_only_the_plan_at(self, before: Room, seat: Seat) -> Bool {
  if before.duel.is_revealed() { return identical(@duel, before.duel) }
  @day_number == before.day_number
    and @duel.has_same_side(before.duel, seat.rival())
    and identical(@duel.plan_at(seat), Plan.new(@duel.day))
    and not @duel.has_committed(seat)
}

// Whether a duel that wasn't revealed has lost just the plans at the seats that had lapsed.
spec fn Room.discards_only_lapsed_plans(self, before: Room, now: MonotonicTime) -> Bool {
  if before.duel.is_revealed() { return true }
  @day_number == before.day_number
    and identical(@duel.day, before.duel.day)
    and not @duel.is_revealed()
    and every seat: Seat {
      if before.has_lapsed(seat, now) {
        @duel.is_blank(seat) and identical(@duel.plan_at(seat), Plan.new(before.duel.day))
      } else {
        @duel.has_same_side(before.duel, seat)
      }
    }
}

// Whether the result that's kept for this planner ends with the right names and penalties.
spec fn Room.has_verdict(self, seat: Seat) -> Bool {
  @lobby.result_at(seat) is some(board)
    and @lobby.name_at(seat) is some(name)
    and @lobby.name_at(seat.rival()) is some(rival_name)
    and scoreboard.ends_with_verdict(
      board,
      name,
      penalty(@duel.plan_at(seat)),
      rival_name,
      penalty(@duel.plan_at(seat.rival())),
    )
}

// Whether the duel, the seats, the requests, the rival's result and the earlier outputs are kept.
spec fn Room.only_adds_a_result(self, before: Room, seat: Seat) -> Bool {
  identical(@duel, before.duel)
    and before.lobby.outputs.is_prefix_of(@lobby.outputs)
    and @lobby.result_at(seat.rival()) == before.lobby.result_at(seat.rival())
    and @keeps_requests(before)
    and every each: Seat { @lobby.has_same_holder(before.lobby, each) }
}

// Days

spec fn Room.last_day(self) -> Int {
  if @schedule is :own(days) { days.size } else { 9999 }
}

spec fn Room.day_after(self) -> Int {
  if @day_number == @last_day() { 1 } else { @day_number + 1 }
}

// After a reveal, the new day may have the same number.
spec fn Room.has_new_day(self, before: Room) -> Bool {
  @day_number != before.day_number or (before.duel.is_revealed() and not @duel.is_revealed())
}

// Whether the duel is a new one on this day, and nobody has a request.
spec fn Room.is_at_start_of(self, day: DayNumber) -> Bool {
  @day_number == day
    and day <= @schedule.day_count()
    and identical(@duel, Duel.new(@schedule.day(day)))
    and not @duel.is_revealed()
    and every seat: Seat { @duel.is_blank(seat) and @lobby.request_at(seat) is none }
}

// Whether any day that this planner's `again` has started is the next, and the rival agreed to it.
spec fn Room.starts_only_an_agreed_next_day(self, before: Room, seat: Seat) -> Bool {
  not @has_new_day(before)
    or (@day_number == before.day_after() and before.lobby.agrees_to(seat.rival(), @day_number))
}

// Whether this planner's `day` has left the duel alone, or else has started the day that it names,
// with the rival's agreement, and with no committed plan waiting.
spec fn Room.starts_only_an_agreed_day(self, before: Room, seat: Seat, digits: Str) -> Bool {
  if not @has_new_day(before) { return identical(@duel, before.duel) }
  digits.to_int() == @day_number
    and before.lobby.agrees_to(seat.rival(), @day_number)
    and every each: Seat {
      @duel.is_blank(each) and @lobby.request_at(each) is none and not before.awaits_reveal(each)
    }
}

// Whether a day has started just if it was asked for, after the reveal, by a planner with no rival.
spec fn Room.grants_just_a_lone_request(self, before: Room) -> Bool {
  if before.duel.is_revealed() and before.lobby.lone_request() is some(day) {
    @day_number == day and not @duel.is_revealed()
  } else {
    identical(self, before)
  }
}

// Whether a revealed duel is kept, or gives way to a blank one that all who are seated asked for.
spec fn Room.ends_reveal_only_as_asked(self, before: Room) -> Bool {
  if not before.duel.is_revealed() or identical(@duel, before.duel) { return true }
  every seat: Seat {
    @duel.is_blank(seat)
      and (not @lobby.is_taken(seat) or before.lobby.request_at(seat) == @day_number)
  }
}

// Whether a `join` has started a day only by seating its client, or as all who are seated asked.
spec fn Room.changes_day_as_a_join_may(self, before: Room, client: ClientId) -> Bool {
  not @has_new_day(before)
    or @lobby.seats(client, :first)
    or @lobby.seats(client, :second)
    or every seat: Seat {
      not @lobby.is_taken(seat) or before.lobby.request_at(seat) == @day_number
    }
}

// Requests

// Whether the planner at this seat is asking for the day, by this event or else by an earlier one.
spec fn Room.asks_for(self, day: Int, seat: Seat, client: ClientId, event: Event) -> Bool {
  match event {
    :command(:day(digits)) if @lobby.seats(client, seat) => digits.to_int() == day
    :command(:again) if @lobby.seats(client, seat) => @duel.is_revealed() and day == @day_after()
    else => @lobby.request_at(seat) is some(requested) and requested == day
  }
}

spec fn Room.keeps_requests(self, before: Room) -> Bool {
  every seat: Seat { @lobby.request_at(seat) == before.lobby.request_at(seat) }
}

// Whether this planner's `day` has made no request but the one that it names, and has ended the
// rival's just if it started a day.
spec fn Room.makes_only_this_request(self, before: Room, seat: Seat, digits: Str) -> Bool {
  if @lobby.request_at(seat) is some(day)
      and before.lobby.request_at(seat) != day
      and digits.to_int() != day {
    return false
  }

  @lobby.request_at(seat.rival())
    == if @has_new_day(before) { none } else { before.lobby.request_at(seat.rival()) }
}

// Whether this planner's leaving has kept the rival's request after a reveal, or else dropped it.
spec fn Room.settles_rival_request(self, before: Room, seat: Seat) -> Bool {
  if before.duel.is_revealed() {
    @lobby.request_at(seat.rival()) == before.lobby.request_at(seat.rival())
  } else {
    @lobby.request_at(seat.rival()) is none or not before.lobby.is_taken(seat)
  }
}

// Whether a `join` has added no request, and has ended each one that it should.
spec fn Room.keeps_only_live_requests(self, before: Room, now: MonotonicTime) -> Bool {
  every seat: Seat {
    @lobby.request_at(seat) is none
      or (@lobby.request_at(seat) == before.lobby.request_at(seat)
        and not @has_new_day(before)
        and not before.is_free(seat, now)
        and not before.has_lapsed(seat.rival(), now))
  }
}

// Secrecy

spec fn Room.differs_only_in_plan(self, other: Room, secret: Seat) -> Bool {
  identical(@schedule, other.schedule)
    and @day_number == other.day_number
    and identical(@lobby, other.lobby)
    and @duel.looks_the_same(other.duel, secret.rival())
}

// Whether a move that doesn't commit is answered only to its sender, and changes only the sender's
// plan.
spec fn Room.keeps_a_move_private(
  self,
  before: Room,
  client: ClientId,
  event: Event,
  outputs: [Output],
) -> Bool {
  every seat: Seat {
    if event is :command(:play(_))
        and before.lobby.seats(client, seat)
        and @duel.has_committed(seat) == before.duel.has_committed(seat) {
      outputs.size == 1
        and outputs[0] is :say(receiver, _)
        and receiver == client
        and @differs_only_in_plan(before, seat)
    }
  }
}

// The same, for the move of a connected planner, while its reply is still in the lobby.
spec fn Room.tells_only_the_mover(self, before: Room, seat: Seat) -> Bool {
  @lobby.client_at(seat) is none
    or @duel.has_committed(seat) != before.duel.has_committed(seat)
    or (@lobby.has_only_told(before.lobby, seat)
      and @duel.looks_the_same(before.duel, seat.rival()))
}

// The rest give the exact lobby that a step leaves before the reveal. They read neither plan, so
// two rooms that differ only in a plan are left with the same lobby, and send the same texts.

spec fn Room.has_vacated_lobby(self, before: Room, seat: Seat) -> Bool {
  before.duel.is_revealed() or identical(@lobby, vacated(before.lobby, seat))
}

spec fn Room.has_freed_lobby(self, before: Room, now: MonotonicTime) -> Bool {
  before.duel.is_revealed() or identical(@lobby, before.freed_lobby(now))
}

spec fn Room.has_announced_lobby(self, before: Room, day: DayNumber) -> Bool {
  identical(@lobby, announced(before.lobby, day, @duel.day.legs.size()))
}

spec fn Room.does_as_the_lobby_says(self, before: Room, seat: Seat, digits: Str) -> Bool {
  if before.duel.is_revealed() { return true }
  day = @schedule.find(digits) else return true
  (lobby, decision) = before.answer(seat, day)
  if decision is :start_day {
    @day_number == day
      and identical(@duel, Duel.new(@schedule.day(day)))
      and identical(@lobby, announced(lobby, day, @duel.day.legs.size()))
  } else {
    not @has_new_day(before) and identical(@lobby, lobby)
  }
}

spec fn Room.freed_lobby(self, now: MonotonicTime) -> Lobby {
  halfway = if @has_lapsed(:first, now) { vacated(@lobby, :first) } else { @lobby }
  if @has_lapsed(:second, now) { vacated(halfway, :second) } else { halfway }
}

spec fn Room.answer(self, seat: Seat, day: DayNumber) -> (Lobby, Decision) {
  answered(@lobby, seat, day, @day_number, @duel.phase())
}

// A claim can't call a method that edits, so each of these calls one on a copy.

fn vacated(take lobby: Lobby, seat: Seat) -> Lobby {
  lobby.vacate(seat, is_revealed: false)
  lobby
}

fn answered(
  take lobby: Lobby,
  seat: Seat,
  day: DayNumber,
  current_day: DayNumber,
  phase: Phase,
) -> (Lobby, Decision) {
  require lobby.is_taken(seat)
  require lobby.is_taken(seat.rival()) or phase != :only_committed(seat.rival())

  decision = lobby.answer_day(seat, day, current_day, phase)
  (lobby, decision)
}

fn announced(take lobby: Lobby, day: DayNumber, leg_count: Int) -> Lobby {
  lobby.announce_day(day, leg_count)
  lobby
}
