// Rule 8. `out_of_reach` lists the legs that aren't `is_in_reach`, and the two public lemmas here
// say that those are exactly the legs that no accepted pairing holds.
part of reach

// Whether some chain of legs from the base ends with the leg at this position.
spec fn can_board(day: Day, base: Airport, at: Int) -> Bool {
  decreases at

  legs = day.legs.values
  0 <= at < legs.size
    and (legs[at].from == base or any earlier in 0..at {
      connects(legs[earlier], legs[at], day) and can_board(day, base, earlier)
    })
}

// Whether some chain of legs to the base starts with the leg at this position.
spec fn can_return(day: Day, base: Airport, at: Int) -> Bool {
  decreases day.legs.size() - at

  legs = day.legs.values
  0 <= at < legs.size
    and (legs[at].to == base or any later in at + 1..legs.size {
      connects(legs[at], legs[later], day) and can_return(day, base, later)
    })
}

spec fn is_served(day: Day, base: Airport, at: Int) -> Bool {
  can_board(day, base, at) and can_return(day, base, at)
}

spec fn is_in_reach(day: Day, number: Int) -> Bool {
  day.rules.bases.any(base => is_served(day, base, number - 1))
}

// No planner is put off a leg that they could have covered.
pub proof fn no_pairing_holds_a_listed_leg(day: Day, number: Int, steps: [Step]) {
  require out_of_reach(day).has(number)
  claim not holds(steps, day, number)

  if holds(steps, day, number)
      and steps.find_where(step => step.leg == day.legs.id_at(number - 1)) is some(at) {
    boards_each_step(day, steps, at)
    returns_from_each_step(day, steps, at)
  }
}

proof fn boards_each_step(day: Day, steps: [Step], at: Int) {
  require is_legal(steps, day), 0 <= at < steps.size
  claim can_board(day, day.legs.at(steps[0].leg).from, day.legs.position_of(steps[at].leg))

  if at > 0 {
    boards_each_step(day, steps, at - 1)
    prove day.legs.position_of(steps[at - 1].leg) < day.legs.position_of(steps[at].leg)
  }
}

proof fn returns_from_each_step(day: Day, steps: [Step], at: Int) {
  require is_legal(steps, day), 0 <= at < steps.size
  claim can_return(day, day.legs.at(steps[0].leg).from, day.legs.position_of(steps[at].leg))
  decreases steps.size - at

  if at < steps.size - 1 { returns_from_each_step(day, steps, at + 1) }
}

// No planner is left hunting for a pairing that isn't there.
pub proof fn some_pairing_holds_any_other_leg(day: Day, number: Int) {
  require 1 <= number <= day.legs.size(), not out_of_reach(day).has(number)
  claim holds(pairing_with(day, number), day, number)

  numbers = range_list(1, day.legs.size() + 1)
  prove numbers[number - 1] == number
}

spec fn pairing_with(day: Day, number: Int) -> [Step] {
  claim if is_in_reach(day, number) { holds(result, day, number) }

  base = day.rules.bases.first_where(each => is_served(day, each, number - 1)) else return []
  way_there(day, base, number - 1) + way_back(day, base, number - 1)[1..]
}

spec fn step_at(day: Day, at: Int) -> Step {
  require 0 <= at < day.legs.size()

  Step { leg: day.legs.id_at(at), role: :flying }
}

spec fn way_there(day: Day, base: Airport, at: Int) -> [Step] {
  require can_board(day, base, at)
  claim result.size > 0 and is_chain(result, day)
  claim day.legs.at(result[0].leg).from == base and result[result.size - 1] == step_at(day, at)
  decreases at

  legs = day.legs.values
  earlier = range_list(0, at)
      .first_where(each => connects(legs[each], legs[at], day) and can_board(day, base, each))
    else return [step_at(day, at)]
  way_there(day, base, earlier) + [step_at(day, at)]
}

spec fn way_back(day: Day, base: Airport, at: Int) -> [Step] {
  require can_return(day, base, at)
  claim result.size > 0 and is_chain(result, day)
  claim result[0] == step_at(day, at) and day.legs.at(result[result.size - 1].leg).to == base
  decreases day.legs.size() - at

  legs = day.legs.values
  if legs[at].to == base { return [step_at(day, at)] }
  prove every each in at + 1..legs.size { range_list(at + 1, legs.size)[each - at - 1] == each }
  later = range_list(at + 1, legs.size)
      .first_where(each => connects(legs[at], legs[each], day) and can_return(day, base, each))
    else return [step_at(day, at)]
  rest = way_back(day, base, later)
  way = [step_at(day, at)] + rest
  prove way[way.size - 1] == rest[rest.size - 1]
  way
}
