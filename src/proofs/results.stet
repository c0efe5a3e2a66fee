// That the room does carry out a planner's moves, and gives each planner the right result. Nothing
// calls these functions. Each just handles a move, and its claims say what comes of that.
part of room

pub fn a_move_is_made_and_answered(
  edit room: Room,
  seat: Seat,
  client: ClientId,
  move: Move,
  now: MonotonicTime,
  key: Str,
) -> List<Output> {
  proved require room.is_idle(), room.lobby.seats(client, seat)
  spec expected =
    play.outcome((old room).duel.plan_at(seat), (old room).duel.has_committed(seat), move)
  claim identical(room.duel.plan_at(seat), expected.plan)
  claim room.duel.has_committed(seat) == expected.is_committed
  claim result.first() is some(:say(receiver, text))
      and receiver == client
      and text == play.reply_text(expected.reply) by {
    cases seat
  }

  room.handle(client, :command(:play(move)), now, () => key)
}

// Rule 5, for the result that each planner is given. The penalties go with the right names.
pub fn the_reveal_names_the_winner(
  edit room: Room,
  client: ClientId,
  move: Move,
  now: MonotonicTime,
  key: Str,
) {
  proved require room.is_idle(), not room.duel.is_revealed()
  claim if room.duel.is_revealed() { room.has_verdict(:first) and room.has_verdict(:second) }

  _ = room.handle(client, :command(:play(move)), now, () => key)
}
