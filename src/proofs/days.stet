// Which day is played, and under which rules. Nothing calls these functions. Each just handles an
// event, and its claims say what can come of that.
part of room

// Rule 1. Nothing changes the schedule, and a day gives way only after its reveal, to the next one.
pub fn days_are_played_in_order(
  edit room: Room,
  client: ClientId,
  event: Event,
  now: MonotonicTime,
  key: Str,
) {
  proved require room.is_idle()
  spec before = old room

  claim identical(room.schedule, before.schedule)
  claim if before.duel.is_revealed() and not room.duel.is_revealed() {
    last = if before.schedule is :own(days) { days.size } else { 9999 }
    room.day_number == if before.day_number == last { 1 } else { before.day_number + 1 }
  } else {
    room.day_number == before.day_number and identical(room.duel.day, before.duel.day)
  }

  spec count = room.schedule.day_count()
  prove room.day_number % count == if room.day_number == count { 0 } else { room.day_number }
  _ = room.handle(client, event, now, () => key)
}

// Rule 2. A plan is accepted and scored by its own day's rules, and those are what anyone is shown.
pub fn the_rules_shown_are_those_of_both_plans(
  edit room: Room,
  seat: Seat,
  client: ClientId,
  now: MonotonicTime,
  key: Str,
) -> List<Output> {
  proved require room.is_idle()
  claim result.size == 1
    and result[0] is :say(receiver, text)
    and receiver == client
    and text == help.rules(room.duel.plan_at(seat).day.rules)

  room.handle(client, :command(:rules), now, () => key)
}
