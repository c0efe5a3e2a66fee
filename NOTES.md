# Notes

## Open questions about the spec
- **Must a pairing end at the base where it began?** The spec says "start and end at a crew base".
  I took that to mean the same base, since a crew has to get home.
- **What happens to an edit that breaks a pairing?** Planners edit "freely", and almost any reordering
  breaks a chain. So the edit is kept, the pairing is reported as a draft and not accepted, and a plan
  can't be committed while it has a draft.
- **The spec gives no turn time, duty rules, points or source of legs.** I chose them, and the server
  makes up each day's legs.
- **Can a commit be taken back before the rival's?** I decided that it can't, short of giving up the
  seat, which discards the plan.
- **What if two pairings fly the same leg?** It's allowed, and each extra crew is charged as a
  deadhead. The leg still counts as flying in each of them, until the planner marks it `d`.
- **Should a committed planner ever lose the seat for waiting?** An hour with no traffic closes the
  connection without a word, even while the planner only waits for a slow rival. Ten minutes later any
  `join`, even one that's refused, discards the committed plan. Committed seats could be held until the
  reveal, but then one that's abandoned would block the seat until somebody plays against it.
- **Does timing count as "anything about the other's pairings"?** One loop serves both planners. A rival
  whose command arrives just behind my `plan` waits about 0.2 ms for an ordinary plan, and 0.9 ms for the
  largest, which hints at its size. Sending replies on a fixed beat would hide that, and slow every one.
- **Should a seat need an invitation?** Anyone who can reach the port can take a free seat and keep it.
  A flood of connections can also push out a returning planner who hasn't sent `resume` yet. HTTP
  requests are refused, but other protocols that a web page can start, such as TLS, are read as commands.
  A password for the server would protect the seats.

## Rules that must always hold
1. Both planners get the same legs.
2. A pairing is accepted only if it starts and ends at a crew base, and each leg departs from the
   airport where the previous one arrived, after at least the minimum turn time. Only accepted
   pairings are scored.
3. I learn nothing about my rival's pairings until we have both committed, and my rival learns nothing
   about mine.
4. Once I have committed, nobody can edit my plan, and after the reveal neither plan can change.
5. Each uncovered leg costs me exactly once, however many pairings I built. Each deadhead and each
   breach of the duty rules costs me too, and nothing else does. The lower penalty wins.
6. Nobody gets my seat without my key, unless I quit or stay away for 10 minutes, and whoever gets it
   then doesn't get my plan.
7. Nothing that a client sends can stop the server, which would lose both plans.

## Other rules
- A planner can start planning before a rival joins.
- A planner is told when the rival joins, commits, is away, is back, leaves or wants to play again.
- Adding a leg that's already in the pairing keeps its place, and makes it flown or `d`, as typed.
- An edit that names several legs is refused as a whole if any of them is wrong. Naming one twice isn't
  wrong.
- `plan` counts a leg that a draft flies as covered, and lists no uncovered legs until there's a pairing.
- A planner who was away at the reveal isn't sent the result on coming back, and has to type `result`.
- Equal penalties are a draw.
- A name has 1 to 16 ASCII letters and digits, and can't be the rival's in any case. Commands and
  pairing letters can be in either case.
- A seat is held for 10 minutes after its connection ends. After that, the next `join` by anyone frees
  it and discards its plan.
- `resume` closes the seat's old connection, if it's still open. A wrong key closes the new one.
- The next day starts when every seated planner has typed `again`, or when a newcomer joins after the
  reveal. Day 1 follows day 9,999.
- A connection is closed after an hour with no traffic, for a line of over 1,024 bytes with its ending,
  or for a line that looks like an HTTP request. So is one that takes nothing for 30 seconds while
  replies wait.
- Commands can be sent without waiting for their replies. Once a client is 1 MiB behind in reading,
  its commands wait until it has caught up. If news puts it 2 MiB behind, it's closed.
- At most 32 clients can be connected without a seat. One more closes the oldest.
- A client whose connection is being closed can still read its last replies, unless 64 later ones are
  being closed too. So a crowd can't use up the connections.
