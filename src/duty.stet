// The duty rules. A pairing that breaks one is still accepted, but it costs points.
import ./day { Day, Rules }
import ./pairing { Pairing, Step, is_legal }

pub type DutyRule = minutes_on_duty | minutes_flying | legs_flown

pub fn DutyRule.limit(self, rules: Rules) -> Int {
  match self {
    :minutes_on_duty => rules.max_minutes_on_duty
    :minutes_flying => rules.max_minutes_flying
    :legs_flown => rules.max_legs_flown
  }
}

// What a pairing asks of its crew. A deadhead is time on duty, but it isn't flying.
pub data Duty { minutes_on_duty: Int, minutes_flying: Int, legs_flown: Int }

pub fn duty_of(pairing: Pairing, day: Day) -> Duty {
  require pairing.belongs_to(day)
  claim if is_legal(pairing.steps, day) {
    result.minutes_on_duty == time_on_duty(pairing.steps, day)
  }

  claim result.minutes_flying == time_flying(pairing.steps, day)
  claim result.legs_flown == pairing.steps.count(step => step.role is :flying)

  prove if is_legal(pairing.steps, day) {
    every later in 0..pairing.steps.size {
      every earlier in 0..later {
        day.legs.at(pairing.steps[earlier].leg).arrives
          < day.legs.at(pairing.steps[later].leg).departs
      }
    }
  }

  legs = pairing.steps.map(step => day.legs.at(step.leg))
  flown = pairing.steps.filter(step => step.role is :flying).map(step => day.legs.at(step.leg))

  // A draft's legs may be in any order. An empty pairing has no time on duty.
  starts = legs.map(leg => leg.departs).min() else 0
  ends = legs.map(leg => leg.arrives).max() else 0
  Duty {
    minutes_on_duty: ends - starts,
    minutes_flying: flown.sum(leg => leg.minutes()),
    legs_flown: flown.size,
  }
}

pub fn Duty.amount(self, rule: DutyRule) -> Int {
  match rule {
    :minutes_on_duty => @minutes_on_duty
    :minutes_flying => @minutes_flying
    :legs_flown => @legs_flown
  }
}

pub fn Duty.breaches(self, rules: Rules) -> List<DutyRule> {
  claim result.size
    == Int(@minutes_on_duty > rules.max_minutes_on_duty)
      + Int(@minutes_flying > rules.max_minutes_flying)
      + Int(@legs_flown > rules.max_legs_flown)

  DutyRule.all.filter(rule => @amount(rule) > rule.limit(rules))
}

// How many limits an accepted pairing goes over, which scoring is proved against.
pub spec fn breach_count(steps: [Step], day: Day) -> Int {
  Int(time_on_duty(steps, day) > day.rules.max_minutes_on_duty)
    + Int(time_flying(steps, day) > day.rules.max_minutes_flying)
    + Int(steps.count(step => step.role is :flying) > day.rules.max_legs_flown)
}

spec fn time_on_duty(steps: [Step], day: Day) -> Int {
  if steps.size == 0 { return 0 }
  first = day.legs.get(steps[0].leg) else return 0
  last = day.legs.get(steps[steps.size - 1].leg) else return 0
  last.arrives - first.departs
}

spec fn time_flying(steps: [Step], day: Day) -> Int {
  steps.sum(step => if step.role is :flying and day.legs.get(step.leg) is some(leg) {
    leg.arrives - leg.departs
  } else {
    0
  })
}
