// One planner's pairings, and the edits that change them.
import ./day { Day }
import ./pairing { Pairing, Role, Step, is_legal }

// Pairings are named A to Z, and this is a letter's place in the alphabet.
pub const letter_count = 26
pub type Letter = Int where 0 <= it < letter_count

// Every letter has a pairing, which is empty until the planner uses it.
pub type Plan { pub readonly day: Day, pub readonly pairings: List<Pairing> }
  where pairings.size == letter_count
  // However it's edited, a pairing never refers to a leg that isn't there.
  claim every pairing in @pairings { pairing.belongs_to(@day) }

pub fn Plan.new(day: Day) -> Plan {
  Plan { day, pairings: List.filled(letter_count, Pairing {}) }
}

// Edits name legs by their numbers, and count positions from 1, as a planner does.
pub data Pick { number: Int, role: Role }

pub type Change = add(List<Pick>) | remove(List<Int>) | move(number: Int, position: Int) | clear

pub type ChangeError = no_such_leg(Int) | not_in_pairing(Int) | no_such_position(last: Int)

// Changes one pairing. The result needn't be legal, since most ways from one legal pairing to
// another pass through some that aren't.
pub fn Plan.apply(edit self, letter: Letter, change: Change) fails ChangeError {
  claim if fails { identical(self, old self) }
  claim identical(@day, old @day)
  claim every other: Letter {
    other == letter or @pairings[other] == (old @pairings)[other]
  }

  // A planner can make any edit whose legs and position exist.
  spec before = old self
  claim succeeds == match change {
    :add(picks) => every pick in picks { before.day_has(pick.number) }
    :remove(numbers) => every number in numbers { before.pairing_has(letter, number) }
    :move(number, position) =>
      before.pairing_has(letter, number) and 1 <= position <= before.pairings[letter].steps.size
    :clear => true
  }

  // The reason for a refusal is true.
  claim if fails :no_such_leg(number) { not before.day_has(number) }
  claim if fails :not_in_pairing(number) { not before.pairing_has(letter, number) }
  claim if fails :no_such_position(last) { last == before.pairings[letter].steps.size }

  var pairing = copy @pairings[letter]  // so that a change that fails partway leaves no trace
  match change {
    :add(picks) => for pick in picks { add(edit pairing, @day, pick) }
    :remove(numbers) => remove(edit pairing, @day, numbers)
    :move(number, position) => move(edit pairing, @day, number, position)
    :clear => pairing = Pairing {}
  }

  @pairings[letter] = pairing
}

spec fn Plan.day_has(self, number: Int) -> Bool { 1 <= number <= @day.legs.size() }

spec fn Plan.pairing_has(self, letter: Letter, number: Int) -> Bool {
  @day_has(number) and @pairings[letter].steps.any(step => step.leg == @day.legs.id_at(number - 1))
}

// Makes the change in a copy. Claims use this, since they can't call `apply`.
pub fn Plan.changed(take self, letter: Letter, change: Change) -> Plan fails ChangeError {
  @apply(letter, change)
  self
}

// Puts a leg last. If the pairing already has it, it keeps its place and takes the new role.
fn add(edit pairing: Pairing, day: Day, pick: Pick) fails ChangeError {
  leg = day.find(pick.number) else fail ChangeError.no_such_leg(pick.number)
  if pairing.steps.find_where(step => step.leg == leg) is some(at) {
    pairing.steps[at].role = pick.role
  } else {
    pairing.steps.push(Step { leg, role: pick.role })
  }
}

fn index_of(pairing: Pairing, day: Day, number: Int) -> Int fails ChangeError {
  leg = day.find(number) else fail ChangeError.no_such_leg(number)
  pairing.steps.find_where(step => step.leg == leg) else fail ChangeError.not_in_pairing(number)
}

fn remove(edit pairing: Pairing, day: Day, numbers: [Int]) fails ChangeError {
  legs = numbers.map(number => pairing.steps[index_of(pairing, day, number)].leg)
  pairing.steps.retain(step => not legs.has(step.leg))
}

fn move(edit pairing: Pairing, day: Day, number: Int, position: Int) fails ChangeError {
  step = pairing.steps.remove(index_of(pairing, day, number))
  last = pairing.steps.size + 1
  if not 1 <= position <= last { fail ChangeError.no_such_position(last) }
  pairing.steps.insert(position - 1, step)
}

pub spec fn is_all_legal(plan: Plan) -> Bool {
  every pairing in plan.pairings { is_legal(pairing.steps, plan.day) }
}

// Returns the first pairing that isn't accepted.
pub fn Plan.first_draft(self) -> Letter? {
  claim (result is none) == is_all_legal(self)

  @pairings.find_where(pairing => not pairing.faults(@day).is_empty())
}
