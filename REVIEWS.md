# Reviews

## 2027-01-07, at 38cd25e

### Bug: a planner who hangs up with commands unanswered freezes the server for up to two minutes
**Input.** Use a day of 99 legs, such as those of `largest_schedule` in test/run.stet. ann and bo join.
bo types `add A 99 98 ... 1`, and the same for B to Z. He sends 13,000 lines of `plan` in one write
(65 KB), reads nothing, and closes his socket half a second later. Then ann types `plan`.

**Right answer.** ann is answered at once, and told that bo is away. README.md says that the server copes
with flooding clients, and NOTES.md that the commands of a client who is 1 MiB behind wait. Nobody can
read bo's replies. If he sends the same lines and stays connected, ann is answered at once.

**What happened.** For 67 seconds the server used a whole core, ann got no reply, and a new client wasn't
greeted, so nobody could have resumed. Then play went on, with ann's seat kept.

| Day, and bo's plan | Lines of `plan` | ann's longest wait |
|-|-:|-:|
| 99 legs, all in every pairing | 1,000 | 5 s |
| The same | 13,000 | 67 s |
| The same | 100,000 | 116 s, and 140 s in all |
| Made-up day 1, all 23 legs in every pairing | 13,000 | 9 s |
| The same | 100,000 | 18 s |
| Made-up day 1, two pairings of three legs | 100,000 | 0.1 s |

So it takes a large plan, but anyone who gets a seat can make one. A SIGTERM during the freeze ended the
server after 5 seconds by that signal, and ann wasn't told `* the server is shutting down`.

### For the owner to decide
Each of these was seen, and could hurt a user, but is documented or could fairly be wanted.
1. **A planner who commits and goes home can lose the result unseen.** ann commits and leaves, and 12 hours
   later bo commits. The next `join` by anyone, even a refused `join bo`, frees her seat, and her `resume`
   gets `error: no seat has that key`. Should a result be kept until it's been read?
2. **A last command with no newline is dropped without a word.** A client that sends
   `add A 1 3 9\ncommit` and finishes has the edit made, but hasn't committed, so the plan is held for
   only 10 minutes. Neither README.md nor NOTES.md says so.
3. **A planner's own `join` discards her plan.** After 11 minutes away, ann types `join ann` in place of
   `resume KEY`. She's greeted as new, and her uncommitted plan and her old key are gone, with no warning.
4. **A rival who never comes back blocks `day`.** 100 minutes after bo dropped, ann is still told
   `Day 7 starts when bo types day 7.` Only a `join` from another connection frees his seat. If she quits
   to send one, she loses her key and her result.
5. **After a commit, `day` gives advice that can't be followed.** ann commits, and bo's `day 8` is told
   `Day 8 starts when ann types day 8.` She types it, and is refused. See NOTES.md's open question.
6. **Two schedules joined into one file can change a day silently.** The second one's opening `bases ORD`
   overrides the bases of the first one's last day, which put all of that day's legs out of reach.
7. **A comment can swallow legs.** Legs that follow a comment after a bare CR, in a file whose other lines
   end in LF, are skipped with it. So is a spreadsheet's row that starts with `#N/A`.

Two more gaps are as README.md says, and the owner has already settled them. A stranger can take the free
seat, commit nothing, and see a committed plan. And a reply just behind the rival's `plan` hints at its
size: 0.07 ms for an empty one, and 1.3 ms for day 1's largest.

### What else was tried, with no bug found
- 540,000 random commands on 360 generated schedules, against a separate model: edits, scores, legs out of
  reach, `day`, `again`, quits, drops and resumes. That made 4,944 reveals and 5,853 changes of day.
- About 45 odd schedules: byte-order marks, other encodings, an airport named DAY, times and numbers at their
  edges, 2 MiB, links, a pipe, and a file replaced during play.
- Odd numbers and bytes in commands, and lines of 1,024 and 1,025 bytes.
- Floods from 30 visitors, a `resume` among 200 connections at once, the server's replies fed back to it,
  and a committed planner who never reads. Absences of minutes and hours ran on the simulated clock.

## 2027-01-07, second review, at 1fc5df7

No separate bug was found. The freeze above is still there, and is worse than was recorded.

### Bug: the freeze can cost a planner her seat and plan, and can last a quarter of an hour
Both inputs use the 99-leg day and bo's plan from the review above, and ran on the real clock.

**Input 1.** ann types `add A 1 2`, and loses her connection. cy is connected, with no seat. Counting from
ann's drop, in minutes and seconds:
- At 9:25, bo sends 13,000 lines of `plan`, and hangs up half a second later.
- At 9:30, ann connects and sends `resume KEY`.
- At 9:40, cy sends `join cy`.

**Right answer.** ann is welcomed back, and cy gets `error: both seats are taken`. She came back within her
10 minutes, and his `join` was sent within them too (NOTES.md, rule 6). That's what happens if bo hangs up
without sending the lines.

**What happened.** At 10:37, cy was given ann's seat. She got `error: no seat has that key`, and her plan
was gone.

**Input 2.** With ann connected, bo first sends 20 million blank lines, and waits until they've been read.
Then he sends 200,000 lines of `plan` (1 MB), and hangs up as before. ann keeps typing `result`.

**Right answer.** She's answered at once, and told that bo is away.

**What happened.** She got 8 replies in 15 minutes, each after 71 to 126 seconds, and only the last said
that bo was away. On made-up day 1 it took 136 s in all, against 25 s without the blank lines. So two
minutes isn't the limit.

Two things for whoever tests the fix:
- It doesn't take a large plan to see it. With no pairings, 100,000 lines of `legs` and a hang-up kept ann
  waiting for 2 s on the 99-leg day.
- Today a script that ends in `commit` is carried out even if its sender hangs up without reading. That
  held for 400 short scripts, and for one of 2,548 edits. A user could be relying on it.

### For the owner to decide
Each of these was seen, and could hurt a user, but is documented or could fairly be wanted.
1. **A rival can throw a planner off the server with `day`.** bo sends `day 7` and `day 8` in turn, 200,000
   times each, and every one is news for ann. Though she was reading 10 MB a second, she was cut off in
   0.1 s. While such a flood lasts, each `resume` is cut off too, in about 0.2 s. Once she had stayed away
   for 10 minutes, a `join` freed her seat and discarded her plan. NOTES.md allows closing a client that
   news puts 2 MiB behind, but should a rival be able to send that much?
2. **A `commit` can land on a day that its planner hasn't seen.** ann asks for day 7, and goes on planning
   day 1. While she's typing `commit`, bo types `day 7`. She has now committed an empty plan for day 7, and
   can neither edit it nor change the day. She can only play it, or quit.
3. **A schedule can need more pairings than A to Z.** On a day of 27 round trips that all leave at 6:00,
   which is only 54 legs, every plan leaves at least 2 legs uncovered. The file is accepted, and `legs`
   calls none of them out of reach.
4. **A request that's made while the rival is away never reaches him.** After a reveal, bo drops, ann types
   `again`, and bo resumes. He isn't told, as NOTES.md says. But he isn't told when she types `again` once
   more either, since that counts as a repeat.
5. **The first command can be refused for bytes that the user can't see.** After a byte-order mark, as in
   a saved script, or after a telnet client's opening negotiation, `join cy` gets `error: unknown command`.

### What else was tried, with no bug found
- On the real clock: a seat held at 9:55 and freed at 10:06, silent clients closed after an hour, a committed
  planner who waited 61 minutes for the reveal, and a server that was suspended for an hour.
- 12 clients at once, with lines cut at random, joining, resuming, resetting and quitting: 774,000 commands.
  Nobody lost a seat, or was shown another's pairing before the reveal, or another's result.
- 10,000 randomly damaged schedules, and one cut short at every byte, against a separate reader. They agreed
  on what's refused and at which line, and on the legs and rules of the 3,185 that were accepted.
- All 9,999 made-up days, against a search of every pairing. The days all differ, and the legs out of reach
  agree. README.md says that most have no perfect plan, and the search found none that has.
- Floods of ten kinds from a planner who stays connected and reads, which kept the rival waiting 0.2 s at
  most. Slow readers kept their connections at 10 KB a second, and one at 2 KB a second was dropped.
- 20,000 connections, with no growth in memory or open files. Urgent TCP data, odd options, signals, a second
  server on the same port, and a restart.
