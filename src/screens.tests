import ./day { Rules }
import ./samples { leg, plan_of, rules_at, small_day, usual_rules }

expect legs_report(plan_of(small_day(), [[4, 5], [-4, 6]])) == """
  6 legs. The crew bases are ORD and ATL.
     1  ORD 06:00 - STL 07:00
     2  STL 07:29 - ORD 08:29
     3  STL 07:30 - ORD 08:30
     4  ORD 09:00 - ATL 11:00  A  dB
     5  ATL 14:00 - ORD 16:00  A
     6  ATL 14:01 - ORD 16:01  B
  Out of reach: 2
  """

fn heading_at(bases: [Str]) -> Text { legs_report(Plan.new(small_day(rules_at(bases)))).lines()[0] }

expect heading_at(["ORD"]) == "6 legs. The crew base is ORD."
expect heading_at(["SLC", "DEN", "PHX"]) == "6 legs. The crew bases are SLC, DEN and PHX."

expect plan_report(plan_of(small_day(), [])) == "You have no pairings."

expect plan_report(plan_of(small_day(), [[1, 3, -4, 5], [], [4, 1], [3]])) == """
  Pairing A is accepted.
     1  ORD 06:00 - STL 07:00
     3  STL 07:30 - ORD 08:30
    d4  ORD 09:00 - ATL 11:00
     5  ATL 14:00 - ORD 16:00
        10h00 on duty, 4h00 flying, 3 legs flown
     !  2 crews on leg 1: 1 must ride
     !  2 crews on leg 3: 1 must ride
     !  breach: over 9h00 on duty
  Pairing C is a draft, and not accepted.
     4  ORD 09:00 - ATL 11:00
     1  ORD 06:00 - STL 07:00
        5h00 on duty, 3h00 flying, 2 legs flown
     !  leg 1 leaves ORD, but leg 4 lands at ATL
     !  leg 1 leaves at 06:00, but after leg 4 the crew is ready at 11:30
     !  it ends at STL, and has to get back to ORD
     !  2 crews on leg 1: 1 must ride
  Pairing D is a draft, and not accepted.
     3  STL 07:30 - ORD 08:30
        1h00 on duty, 1h00 flying, 1 leg flown
     !  it starts at STL, which isn't a crew base
     !  2 crews on leg 3: 1 must ride
  Uncovered legs: 2 6
  """

test clock {
  0    => "00:00"
  1439 => "23:59"
  1440 => "00:00+1"
  2879 => "23:59+1"
  2880 => "00:00+2"
}

test "turns and duty count across midnight" {
  legs = [leg("ORD", "STL", 1800, 2000), leg("STL", "ORD", 2400, 4759)]
  day = Day.new(legs, Rules { ..usual_rules(), min_turn_minutes: 240 })
  expect pairing_report(plan_of(day, [[1, 2]]), 0) == """
    Pairing A is accepted.
       1  ORD 18:00 - STL 20:00
       2  STL 00:00+1 - ORD 23:59+1
          29h59 on duty, 25h59 flying, 2 legs flown
       !  breach: over 9h00 on duty
       !  breach: over 6h00 flying
    """
  expect pairing_report(plan_of(day, [[2, 1]]), 0)
    .contains("leg 1 leaves at 18:00, but after leg 2 the crew is ready at 03:59+2")
}
