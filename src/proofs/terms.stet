// The terms that the room's claims are written in. In each, `before` is the room as it was.
//
// Some of these look like the room's own code, as `day_after` looks like `next_day`, and `is_free`
// like `has_lapsed`. Keep them apart, or one slip would change both the code and its check.
part of room

// Seats

spec fn Room.awaits_reveal(self, seat: Seat) -> Bool {
  @duel.has_committed(seat) and not @duel.has_committed(seat.rival())
}

// Whether the seat is open, or its planner has been away for ten minutes and has no committed plan
// that's waiting for the reveal.
spec fn Room.is_free(self, seat: Seat, now: MonotonicTime) -> Bool {
  @lobby.is_free(seat, now) and not @awaits_reveal(seat)
}

// Whether the planner quits, or the seat is free when somebody tries to join.
spec fn Room.gives_up(
  self,
  seat: Seat,
  client: ClientId,
  event: Event,
  now: MonotonicTime,
) -> Bool {
  (event is :command(:quit) and @lobby.seats(client, seat))
    or (event is :command(:join(_)) and @is_free(seat, now))
}

// Whether the seat has the same planner as before, with the same key, connection and last result.
spec fn Room.keeps_planner(self, before: Room, seat: Seat) -> Bool {
  @lobby.has_same_holder(before.lobby, seat)
    and @lobby.result_at(seat) == before.lobby.result_at(seat)
}

// Plans and results

spec fn Room.discards_only_lapsed_plans(self, before: Room, now: MonotonicTime) -> Bool {
  @day_number == before.day_number
    and identical(@duel.day, before.duel.day)
    and not @duel.is_revealed()
    and every seat: Seat {
      if before.has_lapsed(seat, now) {
        @duel.is_blank(seat) and identical(@duel.plan_at(seat), Plan.new(before.duel.day))
      } else {
        @duel.has_same_side(before.duel, seat)
      }
    }
}

spec fn Room.has_verdict(self, seat: Seat) -> Bool {
  @lobby.result_at(seat) is some(board)
    and @lobby.name_at(seat) is some(name)
    and @lobby.name_at(seat.rival()) is some(rival_name)
    and scoreboard.ends_with_verdict(
      board,
      name,
      penalty(@duel.plan_at(seat)),
      rival_name,
      penalty(@duel.plan_at(seat.rival())),
    )
}

// Days and requests

spec fn Room.last_day(self) -> Int {
  if @schedule is :own(days) { days.size } else { 9999 }
}

spec fn Room.day_after(self) -> Int {
  if @day_number == @last_day() { 1 } else { @day_number + 1 }
}

// After a reveal, the new day may have the same number.
spec fn Room.has_new_day(self, before: Room) -> Bool {
  @day_number != before.day_number or (before.duel.is_revealed() and not @duel.is_revealed())
}

// Whether the planner at this seat is asking for the day, by this event or else by an earlier one.
spec fn Room.asks_for(self, day: Int, seat: Seat, client: ClientId, event: Event) -> Bool {
  match event {
    :command(:day(digits)) if @lobby.seats(client, seat) => digits.to_int() == day
    :command(:again) if @lobby.seats(client, seat) => @duel.is_revealed() and day == @day_after()
    else => @lobby.request_at(seat) is some(requested) and requested == day
  }
}

// Whether a `join` has added no request, and has ended each one that it should.
spec fn Room.keeps_only_live_requests(self, before: Room, now: MonotonicTime) -> Bool {
  every seat: Seat {
    @lobby.request_at(seat) is none
      or (@lobby.request_at(seat) == before.lobby.request_at(seat)
        and not @has_new_day(before)
        and not before.is_free(seat, now)
        and not before.has_lapsed(seat.rival(), now))
  }
}

// Secrecy

spec fn Room.differs_only_in_plan(self, other: Room, secret: Seat) -> Bool {
  identical(@schedule, other.schedule)
    and @day_number == other.day_number
    and identical(@lobby, other.lobby)
    and @duel.looks_the_same(other.duel, secret.rival())
}

// The lobby once its lapsed seats are freed, before the reveal. That reads neither plan.
spec fn Room.freed_lobby(self, now: MonotonicTime) -> Lobby {
  halfway = if @has_lapsed(:first, now) { vacated(@lobby, :first) } else { @lobby }
  if @has_lapsed(:second, now) { vacated(halfway, :second) } else { halfway }
}

// What the lobby makes of a `day` before the reveal. That reads neither plan.
spec fn Room.answer(self, seat: Seat, day: DayNumber) -> (Lobby, Decision) {
  answered(@lobby, seat, day, @day_number, @duel.phase())
}

// A claim can't call a method that edits, so each of these calls one on a copy.

fn vacated(take lobby: Lobby, seat: Seat) -> Lobby {
  lobby.vacate(seat, is_revealed: false)
  lobby
}

fn answered(
  take lobby: Lobby,
  seat: Seat,
  day: DayNumber,
  current_day: DayNumber,
  phase: Phase,
) -> (Lobby, Decision) {
  require lobby.is_taken(seat)
  require lobby.is_taken(seat.rival()) or phase != :only_committed(seat.rival())

  decision = lobby.answer_day(seat, day, current_day, phase)
  (lobby, decision)
}

fn announced(take lobby: Lobby, day: DayNumber, leg_count: Int) -> Lobby {
  lobby.announce_day(day, leg_count)
  lobby
}
