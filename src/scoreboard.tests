import ./day { Day }
import ./samples { leg, plan_of, small_day, usual_rules }

fn board(left: [List<Int>], right: [List<Int>]) -> Text {
  render("ann", plan_of(small_day(), left), "bo", plan_of(small_day(), right))
}

expect board([[1, 3, 4, 5]], [[1, 3], [4, 5], [-4, 6]]) == """
  == ann =============================    == bo ==============================

  Pairing A                               Pairing A
     1  ORD 06:00 - STL 07:00                1  ORD 06:00 - STL 07:00
     3  STL 07:30 - ORD 08:30                3  STL 07:30 - ORD 08:30
     4  ORD 09:00 - ATL 11:00             Pairing B
     5  ATL 14:00 - ORD 16:00                4  ORD 09:00 - ATL 11:00
     !  breach: over 9h00 on duty            5  ATL 14:00 - ORD 16:00
                                          Pairing C
                                            d4  ORD 09:00 - ATL 11:00
                                             6  ATL 14:01 - ORD 16:01

  Uncovered legs                          Uncovered legs
     2 6                                     2

  Uncovered   2 x 100 =   200             Uncovered   1 x 100 =   100
  Deadheads   0 x  30 =     0             Deadheads   1 x  30 =    30
  Breaches    1 x  70 =    70             Breaches    0 x  70 =     0
  Penalty                 270             Penalty                 130

  bo wins, with 130 penalty points to 270.
  """

expect board([[1, 3]], []).ends_with("ann wins, with 400 penalty points to 600.")
expect board([[1, 3]], [[4, 5]]).ends_with("It's a draw, with 400 penalty points each.")

expect board([[4, 5], [4, 6]], []).contains("2 crews on leg 4: 1 must ride")

test "a perfect plan costs nothing, and beats any other" {
  day = Day.new([leg("ORD", "STL", 600, 700), leg("STL", "ORD", 730, 830)], usual_rules())
  text = render("ann", plan_of(day, [[1, -2]]), "bo", plan_of(day, [[1, 2]]))
  expect text.count("Every leg is covered") == 1
  expect text.ends_with("bo wins, with 0 penalty points to 130.")
}

test "a long note stays out of the other planner's column" {
  text = board(List.filled(11, [1, 3]), [[1, 3], [4, 5]])
  expect text.lines().any(line => line.contains("10 must ride") and line.ends_with(" Pairing B"))
}

test "times past midnight leave the columns aligned" {
  legs = [leg("ORD", "STL", 2300, 2425), leg("STL", "ORD", 2500, 2610)]
  plan = plan_of(Day.new(legs, usual_rules()), [[1, 2]])
  expect render("ann", plan, "bo", plan).contains("""
    Pairing A                               Pairing A
       1  ORD 23:00 - STL 00:25+1              1  ORD 23:00 - STL 00:25+1
       2  STL 01:00+1 - ORD 02:10+1            2  STL 01:00+1 - ORD 02:10+1
    """)
}

// A day has 99 legs at most, and a plan has 26 pairings, which can each break 3 limits.
type Uncovered = Int where 0 <= it <= 99
type Deadheads = Int where 0 <= it <= 26 * 99
type Breaches = Int where 0 <= it <= 26 * 3

test "every score has its words apart, and its figures lined up" (
  uncovered: Uncovered,
  deadheads: Deadheads,
  breaches: Breaches,
) {
  total = Score { uncovered, deadheads, breaches }
  lines = score_lines(total)
  expect lines.map(line => line.words().list().join(" ")) == [
    "Uncovered {uncovered} x 100 = {uncovered * 100}",
    "Deadheads {deadheads} x 30 = {deadheads * 30}",
    "Breaches {breaches} x 70 = {breaches * 70}",
    "Penalty {total.points()}",
  ]

  // A count under 1,000 needs no more room than a small one.
  expect lines.all(line => line.size == if deadheads < 1000 { 27 } else { 28 })
  for line in lines[..3] {
    expect line.find('x') == lines[0].find('x') and line.find('=') == lines[0].find('=')
  }
}
