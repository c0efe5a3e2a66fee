// Rule 3, for all that the room sends to anyone.
//
// Take two games that differ only in the moves that the planner at the `secret` seat makes before
// committing. By a claim of `Room.handle`, such a move is answered only to its sender, and leaves
// the rooms alike but for that plan. By `events_ignore_plan`, all else that happens gets the same
// outputs in both, and keeps them alike until the reveal.
part of room

spec fn Room.differs_only_in_plan(self, other: Room, secret: Seat) -> Bool {
  identical(self, Room { ..other, duel: @duel })
    and @duel.looks_the_same(other.duel, secret.rival())
}

// An event that's about to happen in two rooms, which differ only in one plan that isn't revealed.
pub type Trial {
  one: Room,
  other: Room,
  secret: Seat,
  client: ClientId,
  event: Event,
  now: MonotonicTime,
  key: Text,
}
  claim @one.is_idle()
    and not @one.duel.is_revealed()
    and @one.differs_only_in_plan(@other, @secret)
  // It may be any event, but for a move by that plan's owner, which has to be a valid commit in
  // both.
  claim if @event is :command(:play(move)) and @one.seats(@client, @secret) {
    move is :commit
      and is_all_legal(@one.duel.plan_at(@secret))
      and is_all_legal(@other.duel.plan_at(@secret))
  }

pub type Aftermath {
  one: Room,
  other: Room,
  secret: Seat,
  outputs: List<Output>,
  other_outputs: List<Output>,
}

fn Trial.run(take self) -> Aftermath {
  var Trial { one, other, secret, client, event, now, key } = take self
  outputs = one.handle(client, event, now, () => key)
  other_outputs = other.handle(client, event, now, () => key)
  Aftermath { one, other, secret, outputs, other_outputs }
}

// Whether the event revealed both duels, or else had the same outputs in both rooms and kept them
// alike.
spec fn Aftermath.tells_nothing(self) -> Bool {
  (@one.duel.is_revealed() and @other.duel.is_revealed())
    or (identical(@outputs, @other_outputs) and @one.differs_only_in_plan(@other, @secret))
}

// Each arm just calls `Trial.run`, since one proof of them all is too long.
pub fn events_ignore_plan(take trial: Trial) -> Aftermath {
  claim result.tells_nothing()

  match trial.event {
    :connect | :disconnect | :typo(_) => run_non_command(trial)
    :command(:help | :rules | :result | :again) => run_question(trial)
    :command(:join(_)) => run_join(trial)
    :command(:resume(_)) => run_resume(trial)
    :command(:quit) => run_quit(trial)
    :command(:play(_)) => run_move(trial)
  }
}

fn run_non_command(take trial: Trial) -> Aftermath {
  proved require trial.event is not :command(_)
  claim result.tells_nothing()

  trial.run()
}

fn run_question(take trial: Trial) -> Aftermath {
  proved require trial.event is :command(:help | :rules | :result | :again)
  claim result.tells_nothing()

  trial.run()
}

fn run_join(take trial: Trial) -> Aftermath {
  proved require trial.event is :command(:join(_))
  claim result.tells_nothing()

  spec is_first_overdue = trial.one.planners[0] is some(planner) and planner.is_overdue(trial.now)
  spec is_second_overdue = trial.one.planners[1] is some(planner) and planner.is_overdue(trial.now)
  spec secret = trial.secret
  after = trial.run()
  prove identical(after.outputs, after.other_outputs) by {
    cases is_first_overdue, is_second_overdue, secret
  }

  prove after.one.differs_only_in_plan(after.other, secret) by {
    cases is_first_overdue, is_second_overdue, secret
  }

  after
}

fn run_resume(take trial: Trial) -> Aftermath {
  proved require trial.event is :command(:resume(_))
  claim result.tells_nothing()

  trial.run()
}

fn run_quit(take trial: Trial) -> Aftermath {
  proved require trial.event is :command(:quit)
  claim result.tells_nothing()

  trial.run()
}

fn run_move(take trial: Trial) -> Aftermath {
  proved require trial.event is :command(:play(_))
  claim result.tells_nothing()

  spec is_own = trial.one.seats(trial.client, trial.secret)
  spec secret = trial.secret
  after = trial.run()
  prove after.tells_nothing() by { cases is_own, secret }
  after
}
