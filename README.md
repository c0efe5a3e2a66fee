# Pairing Duel

Pairing Duel lets two airline crew planners practice against each other, over TCP with a line client such
as `nc`. Both get the same day's flight legs, and each secretly chains them into pairings, which are round
trips from a crew base. When both have committed, the server shows the plans side by side, and charges
penalty points for uncovered legs, deadheads and breaches of the duty limits. The lower penalty wins, and
equal penalties are a draw.

## Playing a duel

Build the server, and start it on made-up day 1:

    stet build
    tmp/main --listen 127.0.0.1:9000 --day 1

In a second terminal, Ann connects with `nc 127.0.0.1 9000`, and types these lines. She doesn't have to wait
for a rival.

    join ann
    legs
    add A 1 9 3
    move A 3 2
    add B 4 10 18
    plan
    commit

`join` gives her a seat and a key, and `legs` lists the day's 23 legs. Her pairing A is only a draft at first,
because leg 9 doesn't leave from where leg 1 lands. It's accepted once she moves leg 3 to second place.

In a third terminal, Bo connects in the same way. His second crew rides leg 1 as passengers, which is a deadhead.

    join bo
    add A 2 7 13
    add B d1 3 9
    commit

Now that both have committed, each is sent both plans. Ann sees this:

    * bo has joined
    * bo has committed
    == ann =============================    == bo ==============================

    Pairing A                               Pairing A
       1  ORD 05:15 - BNA 06:45                2  ATL 06:15 - PIT 08:00
       3  BNA 07:30 - CLT 08:45                7  PIT 08:55 - CLT 10:20
       9  CLT 09:25 - ORD 11:20               13  CLT 10:50 - ATL 11:55
    Pairing B                               Pairing B
       4  ATL 07:35 - DTW 09:25               d1  ORD 05:15 - BNA 06:45
      10  DTW 10:00 - STL 11:35                3  BNA 07:30 - CLT 08:45
      18  STL 12:30 - ATL 14:05                9  CLT 09:25 - ORD 11:20

    Uncovered legs                          Uncovered legs
       2 5 6 7 8 11 12 13 14 15                1 4 5 6 8 10 11 12 14 15
       16 17 19 20 21 22 23                    16 17 18 19 20 21 22 23

    Uncovered  17 x 100 =  1700             Uncovered  18 x 100 =  1800
    Deadheads   0 x  30 =     0             Deadheads   1 x  30 =    30
    Breaches    0 x  70 =     0             Breaches    0 x  70 =     0
    Penalty                1700             Penalty                1830

    ann wins, with 1700 penalty points to 1830.
    Type again to play the next day.

Ctrl-C stops the server. `--day` picks one of 9,999 made-up days, and without it the day is random. To play
[your own schedule](#your-own-schedule), add `--schedule FILE`. A server hosts one duel at a time, and
saves nothing. Anyone who can reach the port can take a free seat, and the connection isn't encrypted,
so run it on a network that you trust.

## Commands

| Command | What it does |
|-|-|
| `join NAME` | Takes a seat, and gives you a key |
| `legs` | Lists the day's legs, which of your pairings use them, and any that are out of reach |
| `add A 1 d4 9` | Puts legs last in a pairing, A to Z. `d4` rides leg 4 as a deadhead |
| `remove A 4`, `clear A` | Takes out some legs, or all |
| `move A 9 1` | Moves leg 9 to position 1 |
| `plan` | Shows your pairings, and the legs that are still uncovered |
| `commit` | Hands in your plan, for good |
| `result`, `again` | Shows your last finished duel, or asks to play the next day |
| `day N` | Asks to [play day N](#picking-the-day) |
| `resume KEY` | Gets your seat and plan back on a new connection |
| `quit` | Gives up your seat and your plan |
| `help`, `rules` | Explains all this |

A line that starts with `error:` is a refusal, and one that starts with `*` is news.

You can send a whole script at once. Even if you hang up without reading, whatever reached the server is
carried out in order, until its unread replies pass 1 MiB. The rest of it may then be dropped. End the
last line with a newline too. Without one it may have been cut short, so it isn't carried out, and unless it's
blank you're told `error: your last line had no newline, so it was ignored` before the connection closes.

## Going away and coming back

You can commit and go home. From your commit until the reveal, silence doesn't close your connection,
and your seat, name, key and plan are kept however long you're away, unless you `quit` or the server is
stopped. Whoever has the other seat, now or later, plays against that plan. Come back with `resume KEY`,
and type `result`.

At any other time, an hour of silence closes your connection, and once you've been away for 10 minutes,
the next `join` from any client with no seat frees yours. Those minutes count from the end of your connection,
even if that was before the reveal. So an abandoned plan blocks its seat only until somebody commits against
it. When your seat is freed, your key and your result go with it.

## Picking the day

`day 7` asks for day 7, while you're planning or after a reveal. It starts, with empty plans, once every
seated planner has asked for it, so at once if you have no rival. You keep your seat, your key and your
last result, and later days follow on from it. After a reveal, `again` asks for the next day, and a
newcomer who joins starts the next day at once. Day 1 follows the last.

You have one request at most, and a new one replaces it. Asking for the day that you're on withdraws your
request, or after the reveal asks to replay it. If your rival gives up the seat, your request is granted
after a reveal, and dropped before one.

You're told of your rival's requests. If they come in a flood, some that have been replaced are left out, but
never the one that stands. Whenever you `resume` while one stands, the reply ends with a line such as
`* ann wants to play day 7`, which gives the day's number even if she typed `again`.

A committed plan is never discarded for another day. From your commit until the reveal, you can't ask for
one, and your rival can't start one that you asked for earlier.

## The rules

Each edit is kept, and answered with the pairing, checked. It's **accepted** if it starts at a crew base and ends
at the same one, and each leg leaves from where the last one landed, at least the turn time later. Until
then it's a **draft**, and a plan with a draft can't be committed.

| Penalty | For each |
|-:|-|
| 100 | leg that no crew flies |
| 30 | deadhead: a leg marked `d`, or an extra crew on a leg that another is flying |
| 70 | limit that a pairing goes over: time on duty, time flying, legs flown |

Duty runs from the first departure to the last arrival. A leg marked `d` is duty, but not flying, and
doesn't cover the leg.

`rules` shows the day's bases, turn and limits. On a made-up day, the bases are ORD and ATL, a turn takes
30 minutes, and the limits are 9 hours on duty, 6 hours flying and 4 legs flown. No made-up day has a
perfect plan, so every plan for one costs some points.

A leg is **out of reach** if no accepted pairing can hold it, even with breaches. `legs` ends with a line
such as `Out of reach: 1 4` if the day has any. They still cost 100 each, and can still go in drafts.

## Your own schedule

Save this as spring.txt, and run `tmp/main --listen 127.0.0.1:9000 --schedule spring.txt`.

    # These settings hold for every day.
    bases DEN SLC
    turn 40
    duty 12:00

    day
    BOI 05:30 DEN 07:25
    DEN 06:00 BOI 08:00
    BOI 08:40 DEN 10:35
    SLC 18:40 PHX 20:20
    PHX 22:40 SLC 00:20+1

    day
    bases ORD
    turn 20
    ORD 23:00 MSP 00:25+1
    MSP 00:45+1 ORD 02:10+1

Play starts on day 1, or on `--day N`, and day 1 follows the last. The file is read once, at the start,
and can be 2 MiB at most.

- `day`, alone on a line, begins a day. A file has 1 to 366 days, each with 1 to 99 legs.
- A leg is an airport and a time to leave, and then another airport and a later time to land. Airports are
  three letters. Times run from `0:00` to `23:59`, with `+1` for the next calendar day.
- **Times aren't converted between zones.** Put them all on one clock, such as UTC or your main base's.
- Legs are numbered by departure, and ties keep the file's order. Identical legs are separate flights.
- Words are separated by spaces, tabs or commas, and can be in either case. Lines with no words, or that
  start with `#`, are skipped. CRLF and a byte-order mark are allowed, so a spreadsheet's export works.

| Setting | Range | If it's missing |
|-|-|-|
| `bases DEN SLC` | 1 to 8 different airports | The file is refused |
| `turn 40` | 5 to 240 minutes | 30 |
| `duty 12:00` | 1:00 to 48:00 | 9:00 |
| `flying 8:00` | 1:00 to 48:00 | 6:00 |
| `legs 6` | 1 to 99 | 4 |

A setting before the first `day` holds for every day, and one anywhere inside a day overrides it for that
day. It can't be given twice in the same place.

If anything is wrong, the server exits with status 2 before it listens, and says why:

    error: spring.txt, line 11: a leg must land later than it leaves. A time after midnight needs +1

## Limits to know about

- A command applies to the day that's running when it arrives, even `commit`. If your rival agrees to your
  `day` just before you commit, you commit an empty plan for the new day.
- After 10 minutes away, your own `join` discards your uncommitted plan, so use `resume`.
- A rival who never comes back blocks `day` until a `join` from another connection frees the seat.
- A rival who resumes and drops thousands of times a second can cut you off, if you read slowly.
- A byte-order mark or telnet's negotiation spoils the first command, so you have to send it again.
- A schedule can need more than the 26 pairings that a plan has, and you get no warning.
- When two schedules are joined into one file, the second's opening settings fall in the first's last day.
- In a schedule, a comment runs past a bare CR, and a row that starts with `#N/A` is a comment. The legs
  there are skipped.

## What's proved, and what's only tested

As a planner, you can rely on these things, which are proved:

- **Your plan is secret.** Until you have both committed, nothing that's said to anyone else depends on what
  your plan holds, or on which edits you made. Your rival does learn when you commit. Timing isn't secret, so
  a reply's delay can hint at your plan's size, and a drop for silence shows that you were idle.
- **Your seat is yours.** Nobody gets it without your key, unless you quit, or somebody sends `join` when
  you've been away for 10 minutes and have no committed plan waiting. A newcomer finds no plan and no result.
- **Only you can edit your plan.** Before you commit, it's discarded only if you lose your seat, or a day that
  you asked for starts. An edit changes only the pairing that it names, and is refused only if a leg or a
  position that it names isn't there. A refused edit changes nothing.
- **The plan that you commit is the one that's revealed,** however long that takes, unless you quit. After the
  reveal, neither plan changes until a new day starts.
- **Pairings are judged by the rules above.** The reply to an edit calls a pairing accepted exactly when it
  meets them, and you can commit exactly when all of yours do. You both have the same legs, bases, turn and
  limits, and the legs that are found to be out of reach are exactly those that no accepted pairing can hold.
- **The verdict is right.** Each uncovered leg counts once, however many pairings you built, and deadheads and
  breaches are counted and priced as above. The result that's kept for you ends with both penalties, and
  names the planner with the lower one, or a draw.
- **You aren't rushed to another day.** Before the reveal, one starts only if every seated planner has asked
  for it and neither has committed. A finished duel stays until a newcomer joins, or everyone who's still
  seated has asked for the day that starts. Only you can make your request, and your `day` starts the day,
  is kept, withdraws a request or is refused just as described above. When `resume` gets you your seat, its
  reply ends with any request of your rival's.
- **A new day costs you only your plan.** You keep your seat, your key and your last result, unless the same
  `quit` or `join` loses you the seat.
- **The server never panics,** whatever clients send or a schedule holds. It can still run out of memory.

Except for the last, those proofs are about the *room*, which is the part that's given each client's commands and
says what to send to whom. They hold for any schedule, but only while the server runs, and they rely on the
claims of Stet's own libraries. Most of them are in src/proofs/, and `stet prove --list-claims` lists them all.

These things are only tested:

- The sockets credit each line to the client that sent it, and send each text to the client that the room
  named. So secrecy is also tested on the whole server, by playing games with and without one planner's edits.
- Each key is new, and is sent only to its planner. Whoever has a key can read that seat's plan.
- A valid `join`, `resume` or `again` is granted, and a `join` frees a seat that's no longer held. A request
  lasts until something ends it, and is granted when the rival leaves after a reveal.
- The result is sent at the reveal, and `result` still shows it later. Silence doesn't close a committed
  planner's connection before then.
- No client holds up the others for more than two seconds, which is timed on the built server. A crowd doesn't
  keep a planner out, a rival's requests don't cut off one who reads half a kilobyte a second, and scripts are
  carried out as described above.
- Commands are read correctly, and each edit does what it should to its pairing.
- A schedule is read as it was written, a wrong one is refused, and play starts on the day that `--day` names.
  It's proved that a duel has exactly the legs and rules that were read for its day.
- The rest of the wording is right, including what `rules`, `legs` and `plan` show, the news, and the plans
  and counts above the verdict.
- Every made-up day has 21 to 27 legs, and none has a perfect plan.

To check all of this, run `stet prove --thorough`, and then `stet test --thorough --scripts`.
