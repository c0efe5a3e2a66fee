// Rule 3, for all that the room sends to anyone.
//
// Take two games that differ only in the moves that the planner at the `secret` seat makes before
// committing. By a claim of `Room.handle`, such a move is answered only to its sender, and leaves
// the rooms alike but for that plan. By `events_ignore_plan`, all else that happens gets the same
// outputs in both, and keeps them alike until the reveal.
part of room

// Two rooms that differ only in one plan, which isn't revealed, and a client that's about to act.
pub type Trial {
  one: Room,
  other: Room,
  secret: Seat,
  client: ClientId,
  now: MonotonicTime,
  key: Text,
}
  claim @one.is_idle()
    and not @one.duel.is_revealed()
    and @one.differs_only_in_plan(@other, @secret)

// Whether the move is someone else's, or is a commit that's valid in both rooms.
spec fn Trial.is_public(self, move: Move) -> Bool {
  not @one.lobby.seats(@client, @secret)
    or (move is :commit
      and is_all_legal(@one.duel.plan_at(@secret))
      and is_all_legal(@other.duel.plan_at(@secret)))
}

pub type Aftermath {
  one: Room,
  other: Room,
  secret: Seat,
  outputs: List<Output>,
  other_outputs: List<Output>,
}

fn Trial.run(take self, event: Event) -> Aftermath {
  var Trial { one, other, secret, client, now, key } = take self
  outputs = one.handle(client, event, now, () => key)
  other_outputs = other.handle(client, event, now, () => key)
  Aftermath { one, other, secret, outputs, other_outputs }
}

// Whether the event revealed both duels, or else had the same outputs in both rooms and kept them
// alike.
spec fn Aftermath.tells_nothing(self) -> Bool {
  (@one.duel.is_revealed() and @other.duel.is_revealed())
    or (identical(@outputs, @other_outputs) and @one.differs_only_in_plan(@other, @secret))
}

// Each arm just runs the event, since one proof of them all is too long.
pub fn events_ignore_plan(take trial: Trial, event: Event) -> Aftermath {
  proved require if event is :command(:play(move)) { trial.is_public(move) }
  claim result.tells_nothing()

  match event {
    :connect => trial.run(:connect)
    :disconnect => trial.run(:disconnect)
    :typo(error) => trial.run(:typo(error))
    :command(:help) => trial.run(:command(:help))
    :command(:rules) => trial.run(:command(:rules))
    :command(:result) => trial.run(:command(:result))
    :command(:again) => trial.run(:command(:again))
    :command(:day(digits)) => run_day(trial, digits)
    :command(:join(name)) => run_join(trial, name)
    :command(:resume(key)) => run_resume(trial, key)
    :command(:quit) => run_quit(trial)
    :command(:play(move)) => run_move(trial, move)
  }
}

fn run_day(take trial: Trial, digits: Text) -> Aftermath {
  claim result.tells_nothing()

  prove trial.one.schedule.day_count() == trial.other.schedule.day_count()
  prove trial.one.schedule.find(digits) == trial.other.schedule.find(digits)
  event = Event.command(:day(digits))
  seat = trial.one.lobby.seat_of(trial.client) else return trial.run(event)
  day = trial.one.schedule.find(digits) else return trial.run(event)
  prove identical(trial.one.answer(seat, day), trial.other.answer(seat, day))
  trial.run(event)
}

fn run_join(take trial: Trial, name: Name) -> Aftermath {
  claim result.tells_nothing()

  prove every seat: Seat {
    trial.one.has_lapsed(seat, trial.now) == trial.other.has_lapsed(seat, trial.now)
  }

  prove identical(trial.one.freed_lobby(trial.now), trial.other.freed_lobby(trial.now))
  trial.run(:command(:join(name)))
}

fn run_resume(take trial: Trial, key: Text) -> Aftermath {
  claim result.tells_nothing()

  trial.run(:command(:resume(key)))
}

fn run_quit(take trial: Trial) -> Aftermath {
  claim result.tells_nothing()

  trial.run(:command(:quit))
}

fn run_move(take trial: Trial, move: Move) -> Aftermath {
  proved require trial.is_public(move)
  claim result.tells_nothing()

  trial.run(:command(:play(move)))
}
