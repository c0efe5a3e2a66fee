// Which day is played, and under which rules. Nothing calls these functions. Each just handles an
// event, and its claims say what can come of that.
part of room

// Rules 1 and 9. Nothing changes the schedule, and a day gives way only to one that was asked for,
// or to the next one when a newcomer joins after the reveal.
pub fn a_day_changes_only_as_asked(
  edit room: Room,
  seat: Seat,
  client: ClientId,
  event: Event,
  now: MonotonicTime,
  key: Str,
) {
  proved require room.is_idle()
  spec before = old room

  claim identical(room.schedule, before.schedule)
  claim room.has_new_day(before) or identical(room.duel.day, before.duel.day)
  claim if room.has_new_day(before) and not before.duel.is_revealed() {
    event is :command(:day(_))
      and before.lobby.seat_of(client) is not none
      and (before.asks_for(room.day_number, seat, client, event) or not before.lobby.is_taken(seat))
  }

  claim if room.has_new_day(before) {
    before.asks_for(room.day_number, :first, client, event)
      or before.asks_for(room.day_number, :second, client, event)
      or (event is :command(:join(_)) and room.day_number == before.day_after())
  }

  proof the_next_day_wraps(room)
  _ = room.handle(client, event, now, () => key)
}

// A finished duel stays up until a newcomer sits down, or everyone who's left has asked for the
// day that starts.
pub fn nobody_is_rushed_to_the_next_day(
  edit room: Room,
  seat: Seat,
  client: ClientId,
  event: Event,
  now: MonotonicTime,
  key: Str,
) {
  proved require room.is_idle(), room.duel.is_revealed()
  spec before = old room
  claim room.duel.is_revealed()
    or not room.lobby.is_taken(seat)
    or before.asks_for(room.day_number, seat, client, event)
    or (event is :command(:join(_))
      and not (before.lobby.seats(client, :first) or before.lobby.seats(client, :second))
      and (room.lobby.seats(client, :first) or room.lobby.seats(client, :second)))

  proof the_next_day_wraps(room)
  _ = room.handle(client, event, now, () => key)
}

// Rule 9 relies on the requests that are kept. Each is its planner's own, and none outlasts its
// day, or a rival who leaves before the reveal.
pub fn only_its_planner_makes_a_request(
  edit room: Room,
  seat: Seat,
  client: ClientId,
  event: Event,
  now: MonotonicTime,
  key: Str,
) {
  proved require room.is_idle()
  spec before = old room

  // A `join` from a client who has a seat frees none.
  spec is_seated_join = event is :command(:join(_)) and before.lobby.seat_of(client) is not none

  claim if room.lobby.request_at(seat) is some(day) {
    before.lobby.request_at(seat) == day or before.asks_for(day, seat, client, event)
  }

  claim if room.has_new_day(before)
      or (before.gives_up(seat, client, event, now) and not is_seated_join) {
    room.lobby.request_at(seat) is none
  }

  claim if not before.duel.is_revealed()
      and before.lobby.is_taken(seat.rival())
      and before.gives_up(seat.rival(), client, event, now)
      and not is_seated_join {
    room.lobby.request_at(seat) is none
  }

  proof the_next_day_wraps(room)
  _ = room.handle(client, event, now, () => key)
}

// Rule 10, and that a new day starts with nothing planned.
pub fn a_new_day_costs_only_the_plans(
  edit room: Room,
  seat: Seat,
  client: ClientId,
  event: Event,
  now: MonotonicTime,
  key: Str,
) {
  proved require room.is_idle()
  spec before = old room

  claim if room.has_new_day(before) { room.duel.is_blank(seat) }
  claim if room.has_new_day(before) and not before.gives_up(seat, client, event, now) {
    room.keeps_planner(before, seat)
  }

  _ = room.handle(client, event, now, () => key)
}

// What a seated planner's `day` does: it's refused, withdraws a request, starts the day or is kept.
pub fn a_day_is_asked_for(
  edit room: Room,
  seat: Seat,
  client: ClientId,
  digits: Text,
  now: MonotonicTime,
  key: Str,
) {
  proved require room.is_idle(), room.lobby.seats(client, seat)
  spec before = old room

  claim match digits.to_int() {
    some(day) if 1 <= day <= before.last_day() => {
      is_agreed =
        not before.lobby.is_taken(seat.rival()) or before.lobby.request_at(seat.rival()) == day
      if day == before.day_number and not before.duel.is_revealed() {
        identical(room.duel, before.duel) and room.lobby.request_at(seat) is none
      } else if before.awaits_reveal(seat) or (before.awaits_reveal(seat.rival()) and is_agreed) {
        identical(room, before)
      } else if is_agreed {
        room.has_new_day(before) and room.day_number == day
      } else {
        identical(room.duel, before.duel) and room.lobby.request_at(seat) == day
      }
    }
    else => identical(room, before)
  }

  _ = room.handle(client, :command(:day(digits)), now, () => key)
}

// A planner may have missed a request, so the reply to their `resume` ends with any that stands.
pub fn a_planner_who_resumes_hears_the_request(
  edit room: Room,
  seat: Seat,
  client: ClientId,
  given: Text,
  now: MonotonicTime,
  key: Str,
) -> List<Output> {
  proved require room.is_idle(), room.lobby.seat_of(client) is none
  claim if room.lobby.seats(client, seat)
      and room.lobby.request_at(seat.rival()) is some(day)
      and room.lobby.name_at(seat.rival()) is some(name) {
    result.last() is some(:say(receiver, text))
      and receiver == client
      and text == "* {name} wants to play day {day}"
  }

  room.handle(client, :command(:resume(given)), now, () => key)
}

// Rule 2. A plan is accepted and scored by its own day's rules, and those are what anyone is shown.
pub fn the_rules_shown_are_those_of_both_plans(
  edit room: Room,
  seat: Seat,
  client: ClientId,
  now: MonotonicTime,
  key: Str,
) -> List<Output> {
  proved require room.is_idle()
  claim result.size == 1
    and result[0] is :say(receiver, text)
    and receiver == client
    and text == help.rules(room.duel.plan_at(seat).day.rules)

  room.handle(client, :command(:rules), now, () => key)
}

proof fn the_next_day_wraps(room: Room) { claim room.next_day() == room.day_after() }
