// One duel: two plans for the same day, each hidden from the other planner until both commit.
import ./day { Day }
import ./plan { Change, ChangeError, Letter, Plan, is_all_legal }

pub type Seat = first | second

pub table Seat.rival(self) -> Seat {
  :first  => :second
  :second => :first
}

claim every seat: Seat { seat.rival() != seat }

// Only this module can open a plan, and `Duel.view` is the only way that one leaves it.
sealed Hidden

type Side { plan: Hidden<Plan>, is_committed: Bool = false }
  // A committed plan has only accepted pairings.
  claim not @is_committed or is_all_legal(@open())

fn Side.new(day: Day) -> Side { Side { plan: Hidden(Plan.new(day)) } }
fn Side.open(self) -> read Plan { reveal @plan }

pub type Duel { pub readonly day: Day, sides: [Side; 2] }
  // Both planners have the same legs and rules.
  claim every side in @sides { identical(side.open().day, @day) }
  // After the reveal, nothing changes.
  claim every method {
    if (old self).is_revealed() { identical(self, old self) }
  }

pub fn Duel.new(day: Day) -> Duel {
  claim result.is_blank(:first) and result.is_blank(:second)

  Duel { day, sides: [Side.new(day), Side.new(day)] }
}

fn Duel.side(self, seat: Seat) -> read Side { @sides[Int(seat)] }

pub fn Duel.has_committed(self, seat: Seat) -> Bool { @side(seat).is_committed }
pub fn Duel.is_revealed(self) -> Bool { @sides[0].is_committed and @sides[1].is_committed }

// Whether this seat has a committed plan that's waiting for the reveal.
pub fn Duel.is_waiting(self, seat: Seat) -> Bool { @has_committed(seat) and not @is_revealed() }

// Who has committed, which is all that the lobby is told of a duel.
pub type Phase = nobody_committed | only_committed(Seat) | revealed

pub fn Duel.phase(self) -> Phase {
  match (@has_committed(:first), @has_committed(:second)) {
    (false, false) => :nobody_committed
    (true, false) => :only_committed(:first)
    (false, true) => :only_committed(:second)
    (true, true) => :revealed
  }
}

// Claims can read either plan.
pub spec fn Duel.plan_at(self, seat: Seat) -> Plan { @side(seat).open() }

// Whether this seat's plan, and whether it's committed, are the same in both duels.
pub spec fn Duel.has_same_side(self, other: Duel, seat: Seat) -> Bool {
  identical(@day, other.day) and identical(@side(seat), other.side(seat))
}

// Whether nothing has been planned or committed at this seat.
pub spec fn Duel.is_blank(self, seat: Seat) -> Bool {
  not @has_committed(seat)
    and every pairing in @side(seat).open().pairings { pairing.steps.is_empty() }
}

// All that one planner may know of the plans.
pub type View = hidden(mine: Plan) | revealed(mine: Plan, theirs: Plan)

pub fn Duel.view(self, seat: Seat) -> View {
  claim (result is :revealed(_, _)) == (@has_committed(:first) and @has_committed(:second))
  claim if result is :revealed(mine, theirs) { is_all_legal(mine) and is_all_legal(theirs) }
  claim match result {
    :hidden(mine) => identical(mine, @plan_at(seat))
    :revealed(mine, theirs) => identical((mine, theirs), (@plan_at(seat), @plan_at(seat.rival())))
  }

  mine = @side(seat).open()
  if @is_revealed() { :revealed(mine, @side(seat.rival()).open()) } else { :hidden(mine) }
}

pub type Refusal = already_committed | has_draft(Letter)

pub fn Duel.apply(edit self, seat: Seat, letter: Letter, change: Change)
    fails Refusal | ChangeError {
  claim identical(@side(seat.rival()), (old self).side(seat.rival()))
  claim every other: Letter {
    other == letter
      or @side(seat).open().pairings[other] == (old self).side(seat).open().pairings[other]
  }

  claim if (old self).has_committed(seat) { fails }
  claim if fails { identical(self, old self) }

  edit side = @sides[Int(seat)]
  if side.is_committed { fail Refusal.already_committed }
  (reveal side.plan).apply(letter, change)
}

pub fn Duel.commit(edit self, seat: Seat) fails Refusal {
  claim identical(@side(seat.rival()), (old self).side(seat.rival()))
  claim identical(@side(seat).open(), (old self).side(seat).open())
  claim succeeds == (not (old self).has_committed(seat) and is_all_legal(@side(seat).open()))
  claim if succeeds { @has_committed(seat) } else { identical(self, old self) }

  edit side = @sides[Int(seat)]
  if side.is_committed { fail Refusal.already_committed }
  if side.open().first_draft() is some(letter) { fail Refusal.has_draft(letter) }
  side.is_committed = true
}

// Discards the plan of a planner who has left, so that whoever takes the seat can't read it.
// A revealed duel is final, and keeps both.
pub fn Duel.vacate(edit self, seat: Seat) {
  claim identical(@side(seat.rival()), (old self).side(seat.rival()))
  claim identical(@day, old @day)
  claim if not (old self).is_revealed() {
    @is_blank(seat) and identical(@plan_at(seat), Plan.new(@day))
  }

  if not @is_revealed() { @sides[Int(seat)] = Side.new(@day) }
}

// Whether two duels differ in nothing but the plan of this seat's rival.
pub spec fn Duel.looks_the_same(self, other: Duel, seat: Seat) -> Bool {
  identical(@day, other.day)
    and @sides[0].is_committed == other.sides[0].is_committed
    and @sides[1].is_committed == other.sides[1].is_committed
    and identical(@side(seat), other.side(seat))
}
