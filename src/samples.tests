// A small day for the tests to share.
import ./day { Airport, Day, Leg, Minute, Rules }
import ./pairing { Pairing, Step }
import ./plan { Change, Pick, Plan }

pub fn airport(code: Str) -> Airport { Airport.parse(code) else panic("not an airport") }

pub fn rules_at(bases: [Str]) -> Rules { Rules { bases: bases.map(code => airport(code)) } }
pub fn usual_rules() -> Rules { rules_at(["ORD", "ATL"]) }

// Makes a leg from clock times, so that 630 means 06:30, and 2430 means 00:30+1.
pub fn leg(from: Str, to: Str, departs: Int, arrives: Int) -> Leg {
  Leg { from: airport(from), to: airport(to), departs: minute(departs), arrives: minute(arrives) }
}

fn minute(clock: Int) -> Minute { clock / 100 * 60 + clock % 100 }

pub fn small_day(rules: Rules = usual_rules()) -> Day {
  legs = [
    leg("ORD", "STL", 600, 700),    // 1
    leg("STL", "ORD", 729, 829),    // 2, a minute too soon after 1
    leg("STL", "ORD", 730, 830),    // 3, just late enough
    leg("ORD", "ATL", 900, 1100),   // 4
    leg("ATL", "ORD", 1400, 1600),  // 5
    leg("ATL", "ORD", 1401, 1601),  // 6
  ]
  Day.new(legs, rules)
}

// Makes a pairing from leg numbers. A negative number is a deadhead.
pub fn pairing_of(day: Day, numbers: [Int]) -> Pairing {
  Pairing {
    steps: numbers.map(number => Step {
      leg: day.find(number.abs()) else panic("no such leg"),
      role: if number < 0 { :deadhead } else { :flying },
    }),
  }
}

// Makes a plan whose pairings, from A on, have these legs. A negative number is a deadhead.
pub fn plan_of(day: Day, pairings: [List<Int>]) -> Plan {
  var plan = Plan.new(day)
  for letter, numbers in pairings { plan.apply(letter, adding(numbers)) }
  plan
}

pub fn adding(numbers: [Int]) -> Change {
  :add(numbers.map(number => Pick {
    number: number.abs(),
    role: if number < 0 { :deadhead } else { :flying },
  }))
}
