// How to play.
import ./day { Rules }
import ./duty { DutyRule }
import ./score
import ./screens

pub const commands = """
  join NAME      take a seat
  rules          what makes a pairing legal, and what costs points
  legs           list the day's legs, and which of your pairings use them
  add A 1 d4 9   put legs last in pairing A (up to Z); d4 rides leg 4 as a deadhead
  remove A 4     take legs out of pairing A
  move A 9 1     move leg 9 to position 1 of pairing A
  clear A        empty pairing A
  plan           show your pairings, and the legs that are still uncovered
  commit         hand in your plan, for good
  result         show your last finished duel
  again          ask to play the next day
  day 3          ask to play day 3, or any other
  resume KEY     get your seat back after losing your connection
  quit           give up your seat and your plan
  """

pub fn rules(today: Rules) -> Text {
  are_bases = if today.bases.size == 1 { "is the base" } else { "are bases" }
  limits = DutyRule.all.map(rule => screens.describe(rule, rule.limit(today))).join(", ")
  """
    Cover the day's legs with pairings. A pairing is one crew's day, and is accepted if
      - it starts at a crew base ({screens.base_names(today.bases)} {are_bases}), and ends at the same one
      - each leg leaves from where the last one landed, at least {today.min_turn_minutes} minutes later.
    Until then it's a draft, and you can't commit a plan that has a draft.
    When you have both committed, the plans are revealed. The lower penalty wins:
    {price(score.points_per_uncovered_leg)} for each leg that no crew flies
    {price(score.points_per_deadhead)} for each deadhead: a leg marked d, or an extra crew on a leg
    {price(score.points_per_breach)} for each limit that a pairing goes over: {limits}
    Duty runs from the first departure to the last arrival. A leg marked d isn't flying.
    """
}

fn price(points: Int) -> Text { "{points}".pad_start(5) }
