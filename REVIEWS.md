# Reviews

## 2027-01-07, at 38cd25e

### Bug: a planner who hangs up with commands unanswered freezes the server for up to two minutes
**Input.** Use a day of 99 legs, such as those of `largest_schedule` in test/run.stet. ann and bo join.
bo types `add A 99 98 ... 1`, and the same for B to Z. He sends 13,000 lines of `plan` in one write
(65 KB), reads nothing, and closes his socket half a second later. Then ann types `plan`.

**Right answer.** ann is answered at once, and told that bo is away. README.md says that the server copes
with flooding clients, and NOTES.md that the commands of a client who is 1 MiB behind wait. Nobody can
read bo's replies. If he sends the same lines and stays connected, ann is answered at once.

**What happened.** For 67 seconds the server used a whole core, ann got no reply, and a new client wasn't
greeted, so nobody could have resumed. Then play went on, with ann's seat kept.

| Day, and bo's plan | Lines of `plan` | ann's longest wait |
|-|-:|-:|
| 99 legs, all in every pairing | 1,000 | 5 s |
| The same | 13,000 | 67 s |
| The same | 100,000 | 116 s, and 140 s in all |
| Made-up day 1, all 23 legs in every pairing | 13,000 | 9 s |
| The same | 100,000 | 18 s |
| Made-up day 1, two pairings of three legs | 100,000 | 0.1 s |

So it takes a large plan, but anyone who gets a seat can make one. A SIGTERM during the freeze ended the
server after 5 seconds by that signal, and ann wasn't told `* the server is shutting down`.

### For the owner to decide
Each of these was seen, and could hurt a user, but is documented or could fairly be wanted.
1. **A planner who commits and goes home can lose the result unseen.** ann commits and leaves, and 12 hours
   later bo commits. The next `join` by anyone, even a refused `join bo`, frees her seat, and her `resume`
   gets `error: no seat has that key`. Should a result be kept until it's been read?
2. **A last command with no newline is dropped without a word.** A client that sends
   `add A 1 3 9\ncommit` and finishes has the edit made, but hasn't committed, so the plan is held for
   only 10 minutes. Neither README.md nor NOTES.md says so.
3. **A planner's own `join` discards her plan.** After 11 minutes away, ann types `join ann` in place of
   `resume KEY`. She's greeted as new, and her uncommitted plan and her old key are gone, with no warning.
4. **A rival who never comes back blocks `day`.** 100 minutes after bo dropped, ann is still told
   `Day 7 starts when bo types day 7.` Only a `join` from another connection frees his seat. If she quits
   to send one, she loses her key and her result.
5. **After a commit, `day` gives advice that can't be followed.** ann commits, and bo's `day 8` is told
   `Day 8 starts when ann types day 8.` She types it, and is refused. See NOTES.md's open question.
6. **Two schedules joined into one file can change a day silently.** The second one's opening `bases ORD`
   overrides the bases of the first one's last day, which put all of that day's legs out of reach.
7. **A comment can swallow legs.** Legs that follow a comment after a bare CR, in a file whose other lines
   end in LF, are skipped with it. So is a spreadsheet's row that starts with `#N/A`.

Two more gaps are as README.md says, and the owner has already settled them. A stranger can take the free
seat, commit nothing, and see a committed plan. And a reply just behind the rival's `plan` hints at its
size: 0.07 ms for an empty one, and 1.3 ms for day 1's largest.

### What else was tried, with no bug found
- 540,000 random commands on 360 generated schedules, against a separate model: edits, scores, legs out of
  reach, `day`, `again`, quits, drops and resumes. That made 4,944 reveals and 5,853 changes of day.
- About 45 odd schedules: byte-order marks, other encodings, an airport named DAY, times and numbers at their
  edges, 2 MiB, links, a pipe, and a file replaced during play.
- Odd numbers and bytes in commands, and lines of 1,024 and 1,025 bytes.
- Floods from 30 visitors, a `resume` among 200 connections at once, the server's replies fed back to it,
  and a committed planner who never reads. Absences of minutes and hours ran on the simulated clock.
