// Who may take a seat or change its plan, for every event in the room. Nothing calls these
// functions. Each just handles an event, and its claims say what can come of that.
part of room

// No client can keep the room busy forever.
pub fn every_event_ends(
  edit room: Room,
  client: ClientId,
  event: Event,
  now: MonotonicTime,
  key: Str,
) {
  proved require room.is_idle()
  claim terminates

  _ = room.handle(client, event, now, () => key)
}

// Rule 4.
pub fn only_its_planner_edits_a_plan(
  edit room: Room,
  seat: Seat,
  client: ClientId,
  event: Event,
  now: MonotonicTime,
  key: Str,
) {
  proved require room.is_idle()
  spec before = old room
  spec is_own_edit = event is :command(:play(_))
    and before.lobby.seats(client, seat)
    and not before.duel.has_committed(seat)

  // Until the reveal, a plan changes only by its planner's move before committing, or is discarded
  // when that planner gives up the seat, or asks for another day and hasn't committed.
  claim if not before.duel.is_revealed() {
    room.duel.has_same_side(before.duel, seat)
      or is_own_edit
      or (before.gives_up(seat, client, event, now) and room.duel.is_blank(seat))
      or (room.has_new_day(before)
        and not before.duel.has_committed(seat)
        and (before.asks_for(room.day_number, seat, client, event)
          or not before.lobby.is_taken(seat))
        and room.duel.is_blank(seat))
  }

  // After the reveal, the duel stays as it is until a new day's replaces it.
  claim if before.duel.is_revealed() {
    identical(room.duel, before.duel) or room.duel.is_blank(seat)
  }

  _ = room.handle(client, event, now, () => key)
}

// The harm that rules 4 and 6 rule out. No amount of time, and nothing that anyone else does, costs
// a planner the plan that they handed in.
pub fn a_committed_plan_is_the_one_revealed(
  edit room: Room,
  seat: Seat,
  client: ClientId,
  event: Event,
  now: MonotonicTime,
  key: Str,
) {
  proved require room.is_idle(), room.awaits_reveal(seat)
  proved require not (event is :command(:quit) and room.lobby.seats(client, seat))
  spec before = old room

  claim room.duel.has_committed(seat) and room.duel.has_same_side(before.duel, seat)
  claim room.lobby.key_at(seat) == before.lobby.key_at(seat)
  claim room.lobby.name_at(seat) == before.lobby.name_at(seat)

  // Whoever has the other seat brings the reveal by committing, even if this planner is away.
  claim room.duel.is_revealed()
    == (event is :command(:play(:commit))
      and before.lobby.seats(client, seat.rival())
      and is_all_legal(before.duel.plan_at(seat.rival())))

  _ = room.handle(client, event, now, () => key)
}

// Rule 6.
pub fn only_its_key_opens_a_seat(
  edit room: Room,
  seat: Seat,
  client: ClientId,
  event: Event,
  now: MonotonicTime,
  key: Str,
) {
  proved require room.is_idle()
  spec before = old room

  // A planner keeps the seat and its key, short of giving it up.
  claim before.gives_up(seat, client, event, now)
    or room.lobby.key_at(seat) == before.lobby.key_at(seat)

  // A client gets a seat only with its key, or by joining a free one, which has nothing to read.
  claim every seated: ClientId {
    if room.lobby.seats(seated, seat) and not before.lobby.seats(seated, seat) {
      seated == client and match event {
        :command(:resume(given)) => before.lobby.key_at(seat) == given
        :command(:join(name)) => before.is_free(seat, now)
          and room.lobby.has_newcomer(seat, client, name, key)
          and room.duel.is_blank(seat)
        else => false
      }
    }
  }

  _ = room.handle(client, event, now, () => key)
}

// The ten minutes in rule 6 start when the planner's own connection ends, and nothing shortens
// them.
pub fn only_its_planner_leaves_a_seat(
  edit room: Room,
  seat: Seat,
  client: ClientId,
  event: Event,
  now: MonotonicTime,
  key: Str,
) {
  proved require room.is_idle()
  spec before = old room

  claim before.gives_up(seat, client, event, now)
    or room.lobby.name_at(seat) == before.lobby.name_at(seat)
  claim match event {
    :disconnect if before.lobby.seats(client, seat) => room.lobby.is_away_since(seat, now)
    :command(:resume(given)) if before.lobby.key_at(seat) == given =>
      room.lobby.seats(client, seat) or room.lobby.has_same_holder(before.lobby, seat)
    else =>
      before.gives_up(seat, client, event, now) or room.lobby.has_same_holder(before.lobby, seat)
  }

  _ = room.handle(client, event, now, () => key)
}
