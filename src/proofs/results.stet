// That the room does carry out a planner's moves, and gives each planner the right result. Nothing
// calls these functions. Each just handles a move, and its claims say what comes of that.
part of room

pub fn a_move_is_made_and_answered(
  edit room: Room,
  seat: Seat,
  client: ClientId,
  move: Move,
  now: MonotonicTime,
  key: Str,
) -> List<Output> {
  proved require room.is_idle(), room.lobby.seats(client, seat)
  spec expected =
    play.outcome((old room).duel.plan_at(seat), (old room).duel.has_committed(seat), move)
  claim identical(room.duel.plan_at(seat), expected.plan)
  claim room.duel.has_committed(seat) == expected.is_committed
  claim result.first() is some(:say(receiver, text))
      and receiver == client
      and text == play.reply_text(expected.reply) by {
    cases seat
  }

  room.handle(client, :command(:play(move)), now, () => key)
}

// Rule 5, for the result that each planner is given. The penalties go with the right names.
pub fn the_reveal_names_the_winner(
  edit room: Room,
  client: ClientId,
  move: Move,
  now: MonotonicTime,
  key: Str,
) {
  proved require room.is_idle(), not room.duel.is_revealed()
  claim if room.duel.is_revealed() { room.has_verdict(:first) and room.has_verdict(:second) }

  _ = room.handle(client, :command(:play(move)), now, () => key)
}

spec fn Room.has_verdict(self, seat: Seat) -> Bool {
  @lobby.result_at(seat) is some(board)
    and @lobby.name_at(seat) is some(name)
    and @lobby.name_at(seat.rival()) is some(rival_name)
    and scoreboard.ends_with_verdict(
      board,
      name,
      penalty(@duel.plan_at(seat)),
      rival_name,
      penalty(@duel.plan_at(seat.rival())),
    )
}

// A finished duel stays up until a newcomer sits down, or everyone who's left has asked for the
// day that starts.
pub fn nobody_is_rushed_to_the_next_day(
  edit room: Room,
  seat: Seat,
  client: ClientId,
  event: Event,
  now: MonotonicTime,
  key: Str,
) {
  proved require room.is_idle(), room.duel.is_revealed()
  spec before = old room
  claim room.duel.is_revealed()
    or not room.lobby.is_taken(seat)
    or before.asks_for(room.day_number, seat, client, event)
    or (event is :command(:join(_))
      and not (before.lobby.seats(client, :first) or before.lobby.seats(client, :second))
      and (room.lobby.seats(client, :first) or room.lobby.seats(client, :second)))

  proof the_next_day_wraps(room)
  _ = room.handle(client, event, now, () => key)
}
