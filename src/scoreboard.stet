// The reveal: both plans side by side, with their scores and the winner.
import ./duty { duty_of }
import ./plan { Plan, is_all_legal }
import ./score { Count, Score, penalty, uncovered_legs }
import ./screens

const column_width = 40
const numbers_per_line = 10

pub fn render(left_name: Str, left: Plan, right_name: Str, right: Plan) -> Text {
  proved require is_all_legal(left) and is_all_legal(right)
  claim ends_with_verdict(result, left_name, penalty(left), right_name, penalty(right))

  left_score = score.score(left)
  right_score = score.score(right)
  sections: List<Text> = [
    side_by_side([heading(left_name)], [heading(right_name)]),
    side_by_side(pairing_lines(left), pairing_lines(right)),
    side_by_side(uncovered_lines(left), uncovered_lines(right)),
    side_by_side(score_lines(left_score), score_lines(right_score)),
    verdict(left_name, left_score, right_name, right_score),
  ]
  sections.join("\n\n")
}

// Whether the last line names the planner with the lower penalty, and gives both.
pub spec fn ends_with_verdict(
  board: [u8],
  left_name: Str,
  left: Int,
  right_name: Str,
  right: Int,
) -> Bool {
  opaque
  if left == right {
    return board.ends_with("\nIt's a draw, with {left} penalty points each.")
  }

  winner = if left < right { left_name } else { right_name }
  board.ends_with("\n{winner} wins, with {min(left, right)} penalty points to {max(left, right)}.")
}

fn heading(name: Str) -> Text { "== {name} ".pad_end(column_width - 4, '=') }

fn pairing_lines(plan: Plan) -> List<Text> {
  var lines = List<Text>()
  for letter, pairing in plan.pairings {
    if pairing.steps.is_empty() { continue }
    lines.push("Pairing {screens.letter_name(letter)}")
    lines.append(screens.step_lines(pairing, plan.day))
    lines.append(screens.penalty_lines(plan, letter))
  }

  if lines.is_empty() { ["No pairings"] } else { lines }
}

fn uncovered_lines(plan: Plan) -> List<Text> {
  numbers = uncovered_legs(plan)
  if numbers.is_empty() { return ["Every leg is covered"] }

  var lines: List<Text> = ["Uncovered legs"]
  for chunk in numbers.chunks(numbers_per_line) { lines.push("   {screens.spaced(chunk)}") }
  lines
}

fn score_lines(total: Score) -> List<Text> {
  // Only deadheads can run to four digits.
  count_width = if total.deadheads < 1000 { 3 } else { 4 }
  [
    charge("Uncovered", total.uncovered, count_width, score.points_per_uncovered_leg),
    charge("Deadheads", total.deadheads, count_width, score.points_per_deadhead),
    charge("Breaches", total.breaches, count_width, score.points_per_breach),
    "Penalty{figure(total.points(), count_width + 17)}",
  ]
}

fn charge(label: Str, count: Count, count_width: Size, price: u8) -> Text {
  "{label.pad_end(9)} {figure(count, count_width)} x{figure(price, 4)} ={figure(count * price, 6)}"
}

fn figure(number: Int, width: Size) -> Text { "{number}".pad_start(width) }

fn verdict(left_name: Str, left: Score, right_name: Str, right: Score) -> Text {
  if left.points() < right.points() {
    "{left_name} wins, with {left.points()} penalty points to {right.points()}."
  } else if right.points() < left.points() {
    "{right_name} wins, with {right.points()} penalty points to {left.points()}."
  } else {
    "It's a draw, with {left.points()} penalty points each."
  }
}

fn side_by_side(left: [Text], right: [Text]) -> Text {
  List
    .filled_by(max(left.size, right.size), row => {
      copy "{(left.get(row) else "").pad_end(column_width)}{right.get(row) else ""}".trim_end()
    })
    .join("\n")
}
