import ./samples { adding, pairing_of, plan_of, small_day }

fn Plan.has(self, letter: Letter, numbers: [Int]) -> Bool {
  @pairings[letter] == pairing_of(@day, numbers)
}

test "legs are added last, and one that's added again only changes its role" {
  var plan = plan_of(small_day(), [[4, 1], [5]])
  plan.apply(0, adding([3, -4]))
  expect plan.has(0, [-4, 1, 3]) and plan.has(1, [5])
}

test "legs can be moved either way, removed and cleared" {
  var plan = plan_of(small_day(), [[5, 3, -4, 1]])
  plan.apply(0, :move(5, 4))
  expect plan.has(0, [3, -4, 1, 5])
  plan.apply(0, :move(1, 1))
  expect plan.has(0, [1, 3, -4, 5])
  plan.apply(0, :remove([4, 1]))
  expect plan.has(0, [3, 5])
  plan.apply(0, :clear)
  expect plan.has(0, [])
}

test "a leg that's named twice is removed once" {
  var plan = plan_of(small_day(), [[1, 3]])
  plan.apply(0, :remove([3, 3]))
  expect plan.has(0, [1])
}

test "an edit that's refused says why, and none of it is made" {
  var plan = plan_of(small_day(), [[1, 3]])
  expect plan.apply(0, adding([4, 7])) fails :no_such_leg(7)
  expect plan.apply(0, :remove([1, 4])) fails :not_in_pairing(4)
  expect plan.apply(0, :move(1, each(0, 3))) fails :no_such_position(2)
  expect plan.has(0, [1, 3])
}

test "a pairing is a draft until its legs are in an order that can be flown" {
  var plan = plan_of(small_day(), [[4, 5], [3, 1]])
  expect plan.first_draft() == 1
  plan.apply(1, :move(1, 1))
  expect plan.first_draft() is none
}

test "no edits put a leg in one pairing twice" (changes: List<Change>) {
  var plan = plan_of(small_day(), [[1, 3, 4]])
  for change in changes {
    plan.apply(0, change) catch _ { continue }
    legs = plan.pairings[0].steps.map(step => step.leg)
    expect Set.of(legs).size == legs.size
  }
}
