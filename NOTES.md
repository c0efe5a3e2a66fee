# Notes

## Open questions about the spec
There are none.

## Rules that must always hold
1. Both planners get the same legs, bases and limits. With `--schedule`, they're exactly those that the
   file gives that day. Nothing is dropped, added or altered, or else the server doesn't start.
2. A pairing is accepted only if it starts at a crew base and ends at the same one, and each leg departs
   from the airport where the previous one arrived, after at least the minimum turn time. Only accepted
   pairings are scored. The bases, the turn and the limits are those of the day that I'm playing, which
   are the ones that `rules` shows.
3. I learn nothing about my rival's pairings until we have both committed, and my rival learns nothing
   about mine.
4. Once I have committed, nobody can edit my plan, and it's the one that's revealed, however long that
   takes, unless I quit or the server is stopped. After the reveal neither plan can change.
5. Each uncovered leg costs me exactly once, however many pairings I built. Each deadhead and each
   breach of the duty rules costs me too, and nothing else does. The lower penalty wins.
6. Nobody gets my seat without my key, unless I quit, or I've been away for 10 minutes and have no
   committed plan that's waiting for the reveal. Whoever gets it then doesn't get my plan.
7. Nothing that a client sends can stop the server, which would lose both plans.
8. A leg is called out of reach exactly when no accepted pairing can hold it.
9. Until the reveal, my day changes only to the one that I'm asking for.
10. Changing the day costs neither of us our seat, our key or our last result.
11. No client, connected or gone, holds up the server for more than two seconds.
12. While I keep reading, my rival's requests never cut me off.

## Other rules
These are the rules that neither SPEC.md nor README.md gives.

- **Commands.** Commands, keys and pairing letters can be in either case. A name has 1 to 16 ASCII letters
  and digits, and can't be the rival's in any case. A day's number is any run of digits, and leading zeros
  are ignored. `help` and `rules` need no seat, and `rules` shows a finished day's until the next starts.
- **Edits.** Adding a leg that's already in the pairing keeps its place, and makes it flown or `d`, as typed.
  An edit is refused as a whole if any leg that it names is wrong, but naming one twice isn't wrong.
- **Flying.** A leg that several pairings fly counts as flying in each, until it's marked `d`. `plan` counts
  a leg that a draft flies as covered, and lists no uncovered legs until there's a pairing.
- **Holding a seat.** A `join` frees a seat that's no longer held, even if its name is then refused. The rival
  of a planner who's away is told whether the seat is held for 10 minutes or the committed plan is kept.
- **Requests.** A request outlasts a commit, the reveal and a lost connection, and ends when any day starts.
  A planner who has committed can still withdraw one, and the rival can still ask for any day that wouldn't
  start. Nobody is told when a rival's leaving drops a request. If one `join` frees both seats, neither
  request counts.
- **News.** A planner is told when the rival joins, commits, is away, is back, leaves or asks for a day.
  One who was away at the reveal isn't sent the result, and has to type `result`. Asking for the same day
  twice running is news only once, whether by `day` or by `again`.
- **Floods of requests.** Only replaced requests go untold, and a flood of requests alone drops nobody. A
  planner who isn't reading is dropped only by the limits on closing connections below. A planner is told of
  1,000 requests at any pace, and of ten a second beyond that. Of those that come faster, the latest is told
  within a tenth of a second, and before any other text.
- **Scripts.** Once a client is 1 MiB behind in reading, its commands wait until it has caught up. Clients
  who send long scripts at once take turns, so others' commands can fall in between. A last line with no
  newline gets no error if it follows `quit`, and the usual one if it's too long.
- **Closing connections.** A client can still read its last replies once its connection is being closed, unless
  64 later ones are being closed too. Besides `quit` and silence, whose hour starts again at the reveal, a
  connection is closed when:
  - it sends a wrong key, a line of over 1,024 bytes with its ending, or a line that looks like an HTTP request
  - its seat is resumed on another connection
  - it takes nothing for 30 seconds while text waits for it, or news puts it 2 MiB behind
  - it's the oldest of 32 with no seat, and one more connects.
- **Reading a schedule.** `#` starts a comment only as a line's first character, and a comment can be in any
  encoding. A time or a limit on time has one or two digits of hours and two of minutes, and a number has no
  sign. A base needn't be an airport that any of the day's legs uses.
- **Refusing a schedule.** Only its first mistake is reported, and a mistake on any day counts, whatever
  `--day` says. A `--day` outside 1 to 9,999 is refused before the file is read, so that message names no file.
