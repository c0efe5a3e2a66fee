// The text that planners read. No text here ends in a newline.
import ./day { Bases, Day, Leg, minutes_per_day }
import ./duty { Duty, DutyRule, duty_of }
import ./pairing { Fault, Pairing, Step, is_legal }
import ./plan { ChangeError, Letter, Plan, letter_count }
import ./reach { out_of_reach }
import ./score { crews_flying, uncovered_legs }

pub fn letter_name(letter: Letter) -> Text { "{Char(u8('A' + letter))}" }

fn clock(minute: Int) -> Text {
  time = "{(minute / 60 % 24).zero_pad(2)}:{(minute % 60).zero_pad(2)}"
  if minute < minutes_per_day { time } else { "{time}+{minute / minutes_per_day}" }
}

fn hours(minutes: Int) -> Text { "{minutes / 60}h{(minutes % 60).zero_pad(2)}" }

fn leg_line(label: Str, leg: Leg) -> Text {
  "{label.pad_start(4)}  {leg.from.code()} {clock(leg.departs)} - {leg.to.code()} {clock(leg.arrives)}"
}

// Marks a deadhead as planners type it, with a d in front.
fn marked(step: Step, label: Str) -> Text {
  if step.role is :deadhead { "d{label}" } else { label }
}

pub fn step_lines(pairing: Pairing, day: Day) -> List<Text> {
  require pairing.belongs_to(day)

  pairing.steps.map(
    step => leg_line(marked(step, "{day.number_of(step.leg)}"), day.legs.at(step.leg))
  )
}

// Names the bases in their order, as in "DEN, SLC and PHX".
pub fn base_names(bases: Bases) -> Text {
  codes = bases.map(base => base.code())
  last = codes.size - 1
  if last == 0 { codes[0] } else { "{codes[..last].join(", ")} and {codes[last]}" }
}

// Lists the day's legs, each with the plan's pairings that use it, and then those that no
// accepted pairing can hold.
pub fn legs_report(plan: Plan) -> Text {
  legs = plan.day.legs
  bases = plan.day.rules.bases
  bases_are = if bases.size == 1 { "base is" } else { "bases are" }
  var lines: List<Text> = [
    "{legs.size().with_noun("leg", "legs")}. The crew {bases_are} {base_names(bases)}.",
  ]
  for at, leg in legs.values {
    var line = leg_line("{at + 1}", leg)
    for letter, pairing in plan.pairings {
      step = pairing.steps.first_where(each => each.leg == legs.id_at(at)) else continue
      line.add("  {marked(step, letter_name(letter))}")
    }

    lines.push(line)
  }

  stranded = out_of_reach(plan.day)
  if not stranded.is_empty() { lines.push("Out of reach: {spaced(stranded)}") }
  lines.join("\n")
}

// Shows one pairing, with the result of checking it.
pub fn pairing_report(plan: Plan, letter: Letter) -> Text {
  claim starts_with_verdict(result, plan, letter)

  pairing = plan.pairings[letter]
  if pairing.steps.is_empty() { return "Pairing {letter_name(letter)} is empty." }

  faults = pairing.faults(plan.day)
  duty = duty_of(pairing, plan.day)
  verdict = if faults.is_empty() { "accepted" } else { "a draft, and not accepted" }
  var lines = step_lines(pairing, plan.day)
  lines.push("      {DutyRule.all.map(rule => describe(rule, duty.amount(rule))).join(", ")}")
  for fault in faults { lines.push("   !  {fault_text(fault, pairing, plan.day)}") }
  lines.append(penalty_lines(plan, letter))
  "Pairing {letter_name(letter)} is {verdict}.\n{lines.join("\n")}"
}

// Whether the text says that the pairing is accepted exactly when it meets the rule.
pub spec fn starts_with_verdict(text: Str, plan: Plan, letter: Letter) -> Bool {
  steps = plan.pairings[letter].steps
  steps.size == 0
    or if is_legal(steps, plan.day) {
      text.starts_with("Pairing {letter_name(letter)} is accepted.")
    } else {
      text.starts_with("Pairing {letter_name(letter)} is a draft, and not accepted.")
    }
}

fn fault_text(fault: Fault, pairing: Pairing, day: Day) -> Text {
  require pairing.belongs_to(day)
  proved require fault.fits(pairing.steps.size)

  match fault {
    :starts_away(start) => "it starts at {start.code()}, which isn't a crew base"
    :ends_away(start, end) => "it ends at {end.code()}, and has to get back to {start.code()}"
    :wrong_airport(at) => {
      (previous_number, previous) = numbered_leg(pairing, day, at - 1)
      (number, leg) = numbered_leg(pairing, day, at)
      "leg {number} leaves {leg.from.code()}, but leg {previous_number} lands at {previous.to.code()}"
    }
    :short_turn(at) => {
      (previous_number, previous) = numbered_leg(pairing, day, at - 1)
      (number, leg) = numbered_leg(pairing, day, at)
      ready = clock(previous.arrives + day.rules.min_turn_minutes)
      "leg {number} leaves at {clock(leg.departs)}, but after leg {previous_number} the crew is ready at {ready}"
    }
  }
}

fn numbered_leg(pairing: Pairing, day: Day, at: Int) -> (Int, Leg) {
  require pairing.belongs_to(day), 0 <= at < pairing.steps.size

  step = pairing.steps[at]
  (day.number_of(step.leg), day.legs.at(step.leg))
}

pub fn describe(rule: DutyRule, amount: Int) -> Text {
  match rule {
    :minutes_on_duty => "{hours(amount)} on duty"
    :minutes_flying => "{hours(amount)} flying"
    :legs_flown => "{amount.with_noun("leg", "legs")} flown"
  }
}

// Points out the costs that a pairing's list of legs doesn't show.
pub fn penalty_lines(plan: Plan, letter: Letter) -> List<Text> {
  pairing = plan.pairings[letter]
  var lines = List<Text>()
  for step in pairing.steps {
    crews = crews_flying(plan, step.leg)
    if step.role is :flying and crews > 1 {
      lines.push("   !  {crews} crews on leg {plan.day.number_of(step.leg)}: {crews - 1} must ride")
    }
  }

  for rule in duty_of(pairing, plan.day).breaches(plan.day.rules) {
    lines.push("   !  breach: over {describe(rule, rule.limit(plan.day.rules))}")
  }

  lines
}

// Shows every pairing that's in use, and what's left to cover.
pub fn plan_report(plan: Plan) -> Text {
  var parts = List<Text>()
  for letter in 0..letter_count {
    if not plan.pairings[letter].steps.is_empty() { parts.push(pairing_report(plan, letter)) }
  }

  if parts.is_empty() { return "You have no pairings." }
  uncovered = uncovered_legs(plan)
  parts.push("Uncovered legs: {if uncovered.is_empty() { "none" } else { spaced(uncovered) }}")
  parts.join("\n")
}

pub fn spaced(numbers: [Int]) -> Text { numbers.map(number => "{number}").join(" ") }

pub fn change_error(error: ChangeError, letter: Letter) -> Text {
  match error {
    :no_such_leg(number) => "there is no leg {number}"
    :not_in_pairing(number) => "leg {number} isn't in pairing {letter_name(letter)}"
    :no_such_position(last) => "the position has to be from 1 to {last}"
  }
}
