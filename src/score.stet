// What a plan costs. Points are penalties, so the lower score wins.
part proofs/score

import idmap { Id }
import ./day { Day, Leg }
import ./duty { breach_count, duty_of }
import ./pairing { Pairing, Step, is_legal, legal_legs_never_overlap }
import ./plan { Plan, is_all_legal }

pub const points_per_uncovered_leg = 100
pub const points_per_deadhead = 30
pub const points_per_breach = 70

pub type Count = Int where 0 <= it <= 1 << 32
pub data Score { uncovered: Count, deadheads: Count, breaches: Count }

fn count(number: Int) -> Count {
  proved require 0 <= number <= 1 << 32

  Count.of(number) else never
}

pub fn Score.points(self) -> Int {
  claim result == 100 * @uncovered + 30 * @deadheads + 70 * @breaches

  @uncovered * points_per_uncovered_leg
    + @deadheads * points_per_deadhead
    + @breaches * points_per_breach
}

pub fn score(plan: Plan) -> Score {
  proved require is_all_legal(plan)
  claim result.uncovered == uncovered_count(plan)
  claim result.deadheads == deadhead_count(plan)
  claim result.breaches == total_breaches(plan)
  claim result.points() == penalty(plan)

  // However many pairings there are, a plan never leaves more uncovered than the day has.
  claim 0 <= result.uncovered <= plan.day.legs.size()

  // A planner who marks no leg `d`, and never puts two crews on one, pays for no deadhead.
  claim if has_no_riders(plan) { result.deadheads == 0 }

  // Only one crew can work a leg, so any other that's down to fly it rides as passengers.
  extra_crews = plan.day.legs.ids().sum(leg => max(crews_flying(plan, leg) - 1, 0))
  riders = plan.pairings.sum(pairing => pairing.steps.count(step => step.role is :deadhead))
  breaches = plan.pairings.sum(pairing => duty_of(pairing, plan.day).breaches(plan.day.rules).size)
  proof deadheads_add_up(plan)
  proof counts_are_small(plan)
  proof if has_no_riders(plan) { nobody_rides(plan) }
  Score {
    uncovered: count(uncovered_legs(plan).size),
    deadheads: count(riders + extra_crews),
    breaches: count(breaches),
  }
}

// What a plan of accepted pairings costs. It pays for these three things, and for nothing else.
pub spec fn penalty(plan: Plan) -> Int {
  100 * uncovered_count(plan) + 30 * deadhead_count(plan) + 70 * total_breaches(plan)
}

spec fn total_breaches(plan: Plan) -> Int {
  plan.pairings.sum(pairing => breach_count(pairing.steps, plan.day))
}

spec fn uncovered_count(plan: Plan) -> Int {
  range_list(1, plan.day.legs.size() + 1).count(number => is_uncovered(plan, number))
}

// Each covered leg is worked by one crew, and every other step of a pairing is a ride.
spec fn deadhead_count(plan: Plan) -> Int {
  covered = plan.day.legs.size() - uncovered_count(plan)
  plan.pairings.sum(pairing => pairing.steps.size) - covered
}

spec fn has_no_riders(plan: Plan) -> Bool {
  every letter, pairing in plan.pairings {
    every step in pairing.steps {
      step.role is :flying and every earlier in 0..letter {
        every other in plan.pairings[earlier].steps { other.leg != step.leg }
      }
    }
  }
}

// Whether the day has a leg with this number, and no crew flies it.
spec fn is_uncovered(plan: Plan, number: Int) -> Bool {
  1 <= number <= plan.day.legs.size() and every pairing in plan.pairings {
    every step in pairing.steps {
      step.leg != plan.day.legs.id_at(number - 1) or step.role is :deadhead
    }
  }
}

// Returns the numbers of the legs that no crew flies.
pub fn uncovered_legs(plan: Plan) -> List<Int> {
  claim result
    == range_list(1, plan.day.legs.size() + 1).filter(number => is_uncovered(plan, number))

  var numbers = List<Int>()
  for at in 0..plan.day.legs.size() {
    if crews_flying(plan, plan.day.legs.id_at(at)) == 0 { numbers.push(at + 1) }
  }

  numbers
}

pub fn crews_flying(plan: Plan, leg: Id<Leg>) -> Int {
  plan.pairings.count(
    pairing => pairing.steps.any(step => step.leg == leg and step.role is :flying)
  )
}
