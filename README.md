# Pairing Duel

A game for two airline crew planners, played over TCP with a line client. Both get the same day's
flight legs, and each secretly chains them into pairings. When both have committed, the server shows
the plans side by side, and the lower penalty wins.

## Running it

    stet build
    tmp/main --listen 127.0.0.1:9000 --day 1

`--day` picks one of 9,999 made-up days, and without it the day is random. A server hosts one duel at
a time, and saves nothing. Anyone who can reach the port can take a free seat, and the connection
isn't encrypted, so run it on a network that you trust.

Each planner connects, as with `nc 127.0.0.1 9000`, and types commands. This is a short game on day 1:

    join ann
    legs
    add A 1 9 3
    move A 3 2
    add B 4 10 18
    plan
    commit

| Command | What it does |
|-|-|
| `join NAME` | Takes a seat, and gives you a key |
| `legs` | Lists the day's legs, and which of your pairings use them |
| `add A 1 d4 9` | Puts legs last in a pairing, A to Z. `d4` rides leg 4 as a deadhead |
| `remove A 4`, `clear A` | Takes out some legs, or all |
| `move A 9 1` | Moves leg 9 to position 1 |
| `plan` | Shows your pairings, and the legs that are still uncovered |
| `commit` | Hands in your plan, for good |
| `result`, `again` | Shows your last finished duel, or asks to play the next day |
| `resume KEY` | Gets your seat and plan back on a new connection |
| `quit` | Gives up your seat and your plan |
| `help`, `rules` | Explains all this |

A line that starts with `error:` is a refusal, and one that starts with `*` is news.

## The rules

Each edit is answered with the pairing, checked. It's **accepted** if it starts at a crew base (ORD or
ATL) and ends at the same one, and each leg leaves from where the last one landed, at least 30 minutes
later. Until then it's a **draft**, and a plan with a draft can't be committed.

| Penalty | For each |
|-:|-|
| 100 | leg that no crew flies |
| 30 | deadhead: a leg marked `d`, or an extra crew on a leg that another is flying |
| 70 | limit that a pairing goes over: 9 hours on duty, 6 hours flying, 4 legs flown |

Duty runs from the first departure to the last arrival. A leg marked `d` is duty, but not flying, and
doesn't cover the leg. Most days have no perfect plan.

## What's proved, and what's only tested

Proved:
- Both plans in a duel are for the same legs, and no edit leaves a pairing with a leg that isn't one
  of them.
- The check on a pairing finds no fault exactly when it meets the rule above, and the legs of such a
  pairing never overlap. An uncommitted plan can be committed exactly when all its pairings pass, and
  only such plans are scored.
- The count of uncovered legs is the number of the day's legs that no crew flies, so each counts once,
  however many pairings there are. The penalty is the three counts at the prices above.
- The duel gives out the rival's plan only when both have committed. The reply to `legs`, `plan`, an
  edit or `commit` is the same whatever the rival's plan holds.
- An edit changes only the pairing that it names, in the planner's own plan, and a refused one changes
  nothing. Every edit of a committed plan is refused, and a revealed duel never changes.
- Giving up a seat before the reveal leaves an empty plan there.

Only tested:
- Counting deadheads and duty breaches, which is compared with a plain model, and naming the winner.
- Reading commands, what each edit does to its pairing, and the wording of replies.
- Seats and keys: that a command acts for its sender's seat, that its reply goes only to the sender,
  and that news about the rival says nothing of their pairings.
- Making up the days (all 9,999 are tried), and coping with slow, silent or flooding clients.

A few assumptions are checked at run time, such as that a seat that has just played is taken. If one
failed, the server would stop.
