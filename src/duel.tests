import ./samples { adding, plan_of, small_day }

test "each planner sees only their own plan until both have committed" {
  day = small_day()
  seat = each(Seat.all)
  var duel = Duel.new(day)
  duel.apply(seat, 0, adding([1, 3]))
  duel.commit(seat)
  duel.apply(seat.rival(), 0, adding([4, 5]))
  expect duel.view(seat) is :hidden(own) and own.pairings == plan_of(day, [[1, 3]]).pairings

  duel.commit(seat.rival())
  expect duel.view(seat) is :revealed(mine, theirs)
    and mine.pairings == plan_of(day, [[1, 3]]).pairings
    and theirs.pairings == plan_of(day, [[4, 5]]).pairings
}

test "the phase says who has committed" {
  seat = each(Seat.all)
  var duel = Duel.new(small_day())
  expect duel.phase() == :nobody_committed
  duel.commit(seat)
  expect duel.phase() == :only_committed(seat)
  duel.commit(seat.rival())
  expect duel.phase() == :revealed
}

test "a plan with a draft can't be committed, and a committed plan can't be changed" {
  var duel = Duel.new(small_day())
  duel.apply(:first, 2, adding([1]))
  expect duel.commit(:first) fails :has_draft(2)
  duel.apply(:first, 2, adding([3]))
  duel.commit(:first)
  expect duel.commit(:first) fails :already_committed
  expect duel.apply(:first, 2, :clear) fails :already_committed
}

test "leaving discards a plan, unless it has been revealed" {
  var duel = Duel.new(small_day())
  duel.apply(:first, 0, adding([1, 3]))
  duel.commit(:first)
  duel.vacate(:first)
  expect duel.view(:first) is :hidden(mine) and mine.pairings[0].steps.is_empty()

  duel.commit(:first)
  duel.commit(:second)
  duel.vacate(:first)
  expect duel.is_revealed()
}
