// The duty rules. A pairing that breaks one is still accepted, but it costs points.
import ./day { Day }
import ./pairing { Pairing }

pub table DutyRule | limit: Int {
  minutes_on_duty  | 9 * 60
  minutes_flying   | 6 * 60
  legs_flown       | 4
}

// What a pairing asks of its crew. A deadhead is time on duty, but it isn't flying.
pub data Duty { minutes_on_duty: Int, minutes_flying: Int, legs_flown: Int }

pub fn duty_of(pairing: Pairing, day: Day) -> Duty {
  require pairing.belongs_to(day)

  legs = pairing.steps.map(step => day.legs.at(step.leg))
  flown = pairing.steps.filter(step => step.role is :flying).map(step => day.legs.at(step.leg))

  // A draft's legs may be in any order. An empty pairing has no time on duty.
  starts = legs.map(leg => leg.departs).min() else 0
  ends = legs.map(leg => leg.arrives).max() else 0
  Duty {
    minutes_on_duty: ends - starts,
    minutes_flying: flown.sum(leg => leg.minutes()),
    legs_flown: flown.size,
  }
}

pub fn Duty.amount(self, rule: DutyRule) -> Int {
  match rule {
    :minutes_on_duty => @minutes_on_duty
    :minutes_flying => @minutes_flying
    :legs_flown => @legs_flown
  }
}

pub fn Duty.breaches(self) -> List<DutyRule> {
  DutyRule.all.filter(rule => @amount(rule) > rule.limit)
}
