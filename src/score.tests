import ./samples { plan_of, small_day }

fn score_of(pairings: [List<Int>]) -> Score { score(plan_of(small_day(), pairings)) }

test "an empty plan pays for each leg" {
  expect score_of([]) == Score { uncovered: 6, deadheads: 0, breaches: 0 }
  expect score_of([]).points() == 600
}

test "an uncovered leg counts once, however many pairings there are" {
  count = each(1..=26)
  pairings = List.filled<List<Int>>(count, [1, 3])
  expect uncovered_legs(plan_of(small_day(), pairings)) == [2, 4, 5, 6]
  expect score_of(pairings) == Score { uncovered: 4, deadheads: 2 * (count - 1), breaches: 0 }
}

test "a deadhead doesn't cover its leg" {
  expect score_of([[-4, 5]]) == Score { uncovered: 5, deadheads: 1, breaches: 0 }
}

test "a second crew on a leg is one deadhead, whether or not it's marked as one" {
  expect score_of([[4, 5], [each(4, -4), 6]]) == Score { uncovered: 3, deadheads: 1, breaches: 0 }
}

test "each pairing pays for its own breaches" {
  total = score_of([[1, 3, 4, 5], [-1, -3, -4, 6]])
  expect total == Score { uncovered: 1, deadheads: 3, breaches: 2 }
  expect total.points() == 330
}
