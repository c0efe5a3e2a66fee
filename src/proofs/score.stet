// Why the deadheads that `score` counts leg by leg are those that `deadhead_count` describes,
// and why no count is too large for its type.
part of score

spec fn flies(steps: [Step], leg: Id<Leg>) -> Bool {
  steps.any(step => step.leg == leg and step.role is :flying)
}

// The flying steps can be added up pairing by pairing, or leg by leg, with the same total.
proof fn deadheads_add_up(plan: Plan) {
  require is_all_legal(plan)
  claim deadhead_count(plan)
    == plan.pairings.sum(pairing => pairing.steps.count(step => step.role is :deadhead))
      + plan.day.legs.ids().sum(leg => max(crews_flying(plan, leg) - 1, 0))

  ids = plan.day.legs.ids()
  prove every pairing in plan.pairings {
    pairing.steps.count(step => step.role is :flying)
      == ids.sum(leg => Int(flies(pairing.steps, leg)))
  } by {
    no_leg_twice(pairing.steps, plan.day)
    each_flown_once(pairing.steps, ids)
  }

  sum_by_rows_or_columns(
    plan.pairings,
    ids,
    (pairing, leg) => Int(flies(pairing.steps, leg)),
    pairing => pairing.steps.count(step => step.role is :flying),
    leg => crews_flying(plan, leg),
  )

  // Every step is either flown or a deadhead.
  prove every pairing in plan.pairings {
    pairing.steps.size
      == pairing.steps.count(step => step.role is :flying)
        + pairing.steps.count(step => step.role is :deadhead)
  }

  prove every at in 0..ids.size { ids[at] == plan.day.legs.id_at(at) }
  prove every at in 0..ids.size {
    is_uncovered(plan, at + 1) == (crews_flying(plan, ids[at]) == 0)
  }

  prove uncovered_count(plan) == ids.count(leg => crews_flying(plan, leg) == 0)
  prove ids.sum(leg => max(crews_flying(plan, leg) - 1, 0))
    == ids.sum(leg => crews_flying(plan, leg))
      - ids.size
      + ids.count(leg => crews_flying(plan, leg) == 0)
}

proof fn no_leg_twice(steps: [Step], day: Day) {
  require is_legal(steps, day)
  claim steps.all_distinct(step => step.leg)

  prove every later in 0..steps.size {
    every earlier in 0..later { steps[earlier].leg != steps[later].leg }
  } by {
    legal_legs_never_overlap(steps, day, earlier, later)
  }
}

proof fn each_flown_once(steps: [Step], ids: [Id<Leg>]) {
  require steps.all_distinct(step => step.leg), ids.all_distinct(id => id)
  require every step in steps { ids.has(step.leg) }
  claim steps.count(step => step.role is :flying) == ids.sum(leg => Int(flies(steps, leg)))

  if steps.last() is some(last) and ids.find(last.leg) is some(at) {
    before = steps[..steps.size - 1]
    each_flown_once(before, ids)

    // The last step adds a crew to its own leg, and to no other.
    sum_differs_at(ids, at, leg => Int(flies(steps, leg)), leg => Int(flies(before, leg)))
  }
}

proof fn nobody_rides(plan: Plan) {
  require has_no_riders(plan)
  claim plan.pairings.sum(pairing => pairing.steps.count(step => step.role is :deadhead)) == 0
  claim plan.day.legs.ids().sum(leg => max(crews_flying(plan, leg) - 1, 0)) == 0

  prove every leg in plan.day.legs.ids() { crews_flying(plan, leg) <= 1 }
}

proof fn counts_are_small(plan: Plan) {
  claim 0 <= plan.day.legs.ids().sum(leg => max(crews_flying(plan, leg) - 1, 0)) <= 26 * 99
  claim if is_all_legal(plan) {
    0
      <= plan.pairings.sum(pairing => pairing.steps.count(step => step.role is :deadhead))
      <= 26 * 99
  }

  claim 0 <= total_breaches(plan) <= 26 * 3

  if is_all_legal(plan) {
    prove every pairing in plan.pairings { pairing.steps.size <= 99 } by {
      no_leg_twice(pairing.steps, plan.day)
      pigeonhole(pairing.steps, step => step.leg, plan.day.legs.ids())
    }
  }
}
