// Finds the legs that no accepted pairing can hold. A day can have far too many pairings to try, so
// this asks of each leg whether a crew can get to it from a base, and then back to that base.
part proofs/reach

import ./day { Airport, Day, Leg }
import ./pairing { Step, connects, is_chain, is_legal }

// Whether this is an accepted pairing, with or without breaches, that has the leg with this number.
pub spec fn holds(steps: [Step], day: Day, number: Int) -> Bool {
  1 <= number <= day.legs.size()
    and is_legal(steps, day)
    and steps.any(step => step.leg == day.legs.id_at(number - 1))
}

// Returns the legs' numbers, in ascending order.
pub fn out_of_reach(day: Day) -> List<Int> {
  claim result == range_list(1, day.legs.size() + 1).filter(number => not is_in_reach(day, number))

  var is_held = List.filled(day.legs.size(), false)
  for done, base in day.rules.bases {
    invariant every at in 0..is_held.size {
      is_held[at] == day.rules.bases[..done].any(each => is_served(day, each, at))
    }

    gets_there = reached_from(day, base)
    gets_back = leading_to(day, base)
    for at in 0..is_held.size {
      if gets_there[at] and gets_back[at] { is_held[at] = true }
    }
  }

  var numbers = List<Int>()
  for at in 0..is_held.size {
    if not is_held[at] { numbers.push(at + 1) }
  }

  numbers
}

// For each leg, whether a crew that starts at the base can be on it. Legs are in order of
// departure, so those that can come before one in a pairing are already settled.
fn reached_from(day: Day, base: Airport) -> List<Bool> {
  claim result.size == day.legs.size()
  claim every at in 0..result.size { result[at] == can_board(day, base, at) }

  legs = day.legs.values
  var is_reached = List.filled(legs.size, false)
  for at, leg in legs {
    is_reached[at] = leg.from == base
      or any earlier in 0..at { is_reached[earlier] and can_follow(legs[earlier], leg, day) }
  }

  is_reached
}

// For each leg, whether a crew that's on it can end at the base.
fn leading_to(day: Day, base: Airport) -> List<Bool> {
  claim result.size == day.legs.size()
  claim every at in 0..result.size { result[at] == can_return(day, base, at) }

  legs = day.legs.values
  var leads_back = List.filled(legs.size, false)
  for at, leg in reverse legs {
    leads_back[at] = leg.to == base
      or any later in at + 1..legs.size { leads_back[later] and can_follow(leg, legs[later], day) }
  }

  leads_back
}

fn can_follow(previous: Leg, next: Leg, day: Day) -> Bool {
  next.departs - previous.arrives >= day.rules.min_turn_minutes and next.from == previous.to
}
