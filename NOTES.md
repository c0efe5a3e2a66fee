# Notes

## Open questions about the spec
- Should news of a rival's comings and goings be thinned out, as requests are? A script that resumes and
  drops thousands of times a second can still cut off a planner who reads more slowly than that news
  comes. Only a replaced request may go untold, so all such news is sent.
- Should a flood of requests be enough to drop a planner who isn't reading? The server can't tell her from a
  very slow reader, so rule 12 wins. She's dropped only once text has waited 30 seconds for her.

## Rules that must always hold
1. Both planners get the same legs, bases and limits. With `--schedule`, they're exactly those that the
   file gives that day. Nothing is dropped, added or altered, or else the server doesn't start.
2. A pairing is accepted only if it starts at a crew base and ends at the same one, and each leg departs
   from the airport where the previous one arrived, after at least the minimum turn time. Only accepted
   pairings are scored. The bases, the turn and the limits are those of the day that I'm playing, which
   are the ones that `rules` shows.
3. I learn nothing about my rival's pairings until we have both committed, and my rival learns nothing
   about mine.
4. Once I have committed, nobody can edit my plan, and it's the one that's revealed, however long that
   takes, unless I quit or the server is stopped. After the reveal neither plan can change.
5. Each uncovered leg costs me exactly once, however many pairings I built. Each deadhead and each
   breach of the duty rules costs me too, and nothing else does. The lower penalty wins.
6. Nobody gets my seat without my key, unless I quit, or I've been away for 10 minutes and have no
   committed plan that's waiting for the reveal. Whoever gets it then doesn't get my plan.
7. Nothing that a client sends can stop the server, which would lose both plans.
8. A leg is called out of reach exactly when no accepted pairing can hold it.
9. Until the reveal, my day changes only to the one that I'm asking for.
10. Changing the day costs neither of us our seat, our key or our last result.
11. No client, connected or gone, holds up the server for more than two seconds.
12. While I keep reading, my rival's requests never cut me off.

## Other rules
- A planner can start planning before a rival joins.
- A planner is told when the rival joins, commits, is away, is back, leaves or asks for a day.
  Asking for the same day twice running is news only once, whether by `day` or by `again`.
- A planner is told of 1,000 requests at any pace, and of ten a second beyond that. Of those that come
  faster, only the latest is told, within a tenth of a second and before any other text.
- An edit that breaks a pairing is kept, as a draft.
- Adding a leg that's already in the pairing keeps its place, and makes it flown or `d`, as typed.
- An edit that names several legs is refused as a whole if any of them is wrong. Naming one twice isn't
  wrong.
- A leg that several pairings fly counts as flying in each of them, until the planner marks it `d`.
- `plan` counts a leg that a draft flies as covered, and lists no uncovered legs until there's a pairing.
- A planner who was away at the reveal isn't sent the result on coming back, and has to type `result`.
- Equal penalties are a draw.
- A name has 1 to 16 ASCII letters and digits, and can't be the rival's in any case. Commands and
  pairing letters can be in either case.
- A seat is held for 10 minutes after its connection ends. After that, the next `join` by anyone frees
  it and discards its plan, even if that `join` is refused.
- From a planner's commit until the reveal, no `join` frees their seat, and silence never closes their
  connection. If it ends, the rival is told `* ann is away, and the committed plan is kept`. The hour of
  silence starts again at the reveal, but the 10 minutes still count from the end of the connection.
- `resume` closes the seat's old connection, if it's still open. A wrong key closes the new one.
- A day starts when every seated planner has asked for it. After a reveal, `again` asks for the next day,
  and a newcomer starts the next day too. Day 1 follows the schedule's last day, or made-up day 9,999.
- A planner has one request at most. It outlasts a commit, the reveal and a lost connection, and ends
  when any day starts. Before the reveal, asking for the current day withdraws it, even after committing.
- From a planner's commit until the reveal, their `day` for another day is refused. The rival can still
  ask for a day, unless the committed planner had asked for the same one, so that it would start.
- When a seat is given up after a reveal, the other planner's request is granted. Before a reveal, it's
  dropped, and nobody is told. If one `join` frees both seats, neither request counts.
- A day's number is any run of digits, however long, and leading zeros are ignored.
- A connection is closed after an hour with no traffic, unless its planner is waiting for the reveal.
- A connection is closed for a line of over 1,024 bytes with its ending, or for a line that looks like
  an HTTP request. So is one that takes nothing for 30 seconds while replies wait.
- Commands can be sent without waiting for their replies. Once a client is 1 MiB behind in reading,
  its commands wait until it has caught up. If news puts it 2 MiB behind, it's closed.
- A last line with no newline gets no error if it follows `quit`, and the usual one if it's too long.
- When many clients send long scripts at once, they take turns, so others' commands can fall in between.
- At most 32 clients can be connected without a seat. One more closes the oldest.
- A client whose connection is being closed can still read its last replies, unless 64 later ones are
  being closed too. So a crowd can't use up the connections.
- `rules` needs no seat. After a reveal, it shows the finished day's rules until the next day starts.
- In a schedule, `#` starts a comment only as a line's first character. A comment can be in any encoding.
- In a schedule, a time or a limit on time has one or two digits of hours and two of minutes. A number
  has no sign.
- A base needn't be an airport that any of the day's legs uses.
- A schedule is refused for its first mistake alone. A mistake on any day counts, whatever `--day` says.
- A `--day` outside 1 to 9,999 is refused before the schedule is read, so that message names no file.
