import ./samples { adding, small_day }

test "an edit is answered with the checked pairing, or with why it was refused" {
  var duel = Duel.new(small_day())
  expect respond(edit duel, :first, :change(1, adding([1]))).starts_with("Pairing B is a draft")
  expect respond(edit duel, :first, :commit)
    == "error: pairing B is a draft. Finish it or clear it first"
  expect respond(edit duel, :first, :change(1, adding([9]))) == "error: there is no leg 9"
  expect respond(edit duel, :first, :change(1, :remove([3]))) == "error: leg 3 isn't in pairing B"
  expect respond(edit duel, :first, :change(1, adding([3]))).starts_with("Pairing B is accepted")
  expect respond(edit duel, :first, :commit) == "Your plan is committed."
  expect respond(edit duel, :first, :change(1, :clear))
    == "error: your plan is committed, so it can't change"
  expect respond(edit duel, :second, :show_plan) == "You have no pairings."
}
