# Pairing Duel

A game for two airline crew planners, played over TCP with a line client. Both get the same day's
flight legs, and each secretly chains them into pairings. When both have committed, the server shows
the plans side by side, and the lower penalty wins. Equal penalties are a draw.

## Running it

    stet build
    tmp/main --listen 127.0.0.1:9000 --day 1

`--day` picks one of 9,999 made-up days, and without it the day is random. To play
[your own schedule](#your-own-schedule), add `--schedule FILE`. A server hosts one duel at a time, and
saves nothing. Anyone who can reach the port can take a free seat, and the connection isn't encrypted,
so run it on a network that you trust.

Each planner connects, as with `nc 127.0.0.1 9000`, and types commands. You can start planning before a
rival joins. This is a short game on day 1:

    join ann
    legs
    add A 1 9 3
    move A 3 2
    add B 4 10 18
    plan
    commit

| Command | What it does |
|-|-|
| `join NAME` | Takes a seat, and gives you a key |
| `legs` | Lists the day's legs, which of your pairings use them, and any that are out of reach |
| `add A 1 d4 9` | Puts legs last in a pairing, A to Z. `d4` rides leg 4 as a deadhead |
| `remove A 4`, `clear A` | Takes out some legs, or all |
| `move A 9 1` | Moves leg 9 to position 1 |
| `plan` | Shows your pairings, and the legs that are still uncovered |
| `commit` | Hands in your plan, for good |
| `result`, `again` | Shows your last finished duel, or asks to play the next day |
| `day N` | Asks to [play day N](#picking-the-day) |
| `resume KEY` | Gets your seat and plan back on a new connection |
| `quit` | Gives up your seat and your plan |
| `help`, `rules` | Explains all this |

A line that starts with `error:` is a refusal, and one that starts with `*` is news.

You can send a whole script at once. Even if you hang up without reading, whatever reached the server is
carried out in order, until its unread replies pass 1 MiB. The rest of it may then be dropped. End the
last line with a newline too. Without one it may have been cut short, so it isn't carried out, and unless it's
blank you're told `error: your last line had no newline, so it was ignored` before the connection closes.

You can commit and go home. From your commit until the reveal, silence doesn't close your connection,
and your seat, name, key and plan are kept however long you're away, unless you `quit` or the server is
stopped. Whoever has the other seat, now or later, plays against that plan. Come back with `resume KEY`,
and type `result`.

At any other time, an hour of silence closes your connection, and once you've been away for 10 minutes,
the next `join` by anyone frees your seat. Those minutes count from the end of your connection, even if
that was before the reveal. So an abandoned plan blocks its seat only until somebody commits against it.
When your seat is freed, your key and your result go with it.

## Picking the day

`day 7` asks for day 7, while you're planning or after a reveal. It starts, with empty plans, once every
seated planner has asked for it, so at once if you have no rival. You keep your seat, your key and your
last result, and later days follow on from it. After a reveal, `again` asks for the next day, and a
newcomer who joins starts the next day at once. Day 1 follows the last.

You have one request at most, and a new one replaces it. Asking for the day that you're on withdraws your
request, or after the reveal asks to replay it. If your rival gives up the seat, your request is granted
after a reveal, and dropped before one.

You're told of your rival's requests. If they come in a flood, some that have been replaced are left out, but
never the one that stands. Whenever you `resume` while one stands, the reply ends with a line such as
`* ann wants to play day 7`, which gives the day's number even if she typed `again`.

A committed plan is never discarded for another day. From your commit until the reveal, you can't ask for
one, and your rival can't start one that you asked for earlier.

## The rules

Each edit is kept, and answered with the pairing, checked. It's **accepted** if it starts at a crew base and ends
at the same one, and each leg leaves from where the last one landed, at least the turn time later. Until
then it's a **draft**, and a plan with a draft can't be committed.

| Penalty | For each |
|-:|-|
| 100 | leg that no crew flies |
| 30 | deadhead: a leg marked `d`, or an extra crew on a leg that another is flying |
| 70 | limit that a pairing goes over: time on duty, time flying, legs flown |

Duty runs from the first departure to the last arrival. A leg marked `d` is duty, but not flying, and
doesn't cover the leg.

`rules` shows the day's bases, turn and limits. On a made-up day, the bases are ORD and ATL, a turn takes
30 minutes, and the limits are 9 hours on duty, 6 hours flying and 4 legs flown. Most have no perfect plan.

A leg is **out of reach** if no accepted pairing can hold it, even with breaches. `legs` ends with a line
such as `Out of reach: 1 4` if the day has any. They still cost 100 each, and can still go in drafts.

## Your own schedule

Save this as spring.txt, and run `tmp/main --listen 127.0.0.1:9000 --schedule spring.txt`.

    # These settings hold for every day.
    bases DEN SLC
    turn 40
    duty 12:00

    day
    BOI 05:30 DEN 07:25
    DEN 06:00 BOI 08:00
    BOI 08:40 DEN 10:35
    SLC 18:40 PHX 20:20
    PHX 22:40 SLC 00:20+1

    day
    bases ORD
    turn 20
    ORD 23:00 MSP 00:25+1
    MSP 00:45+1 ORD 02:10+1

Play starts on day 1, or on `--day N`, and day 1 follows the last. The file is read once, at the start,
and can be 2 MiB at most.

- `day`, alone on a line, begins a day. A file has 1 to 366 days, each with 1 to 99 legs.
- A leg is an airport and a time to leave, and then another airport and a later time to land. Airports are
  three letters. Times run from `0:00` to `23:59`, with `+1` for the next calendar day.
- **Times aren't converted between zones.** Put them all on one clock, such as UTC or your main base's.
- Legs are numbered by departure, and ties keep the file's order. Identical legs are separate flights.
- Words are separated by spaces, tabs or commas, and can be in either case. Lines with no words, or that
  start with `#`, are skipped. CRLF and a byte-order mark are allowed, so a spreadsheet's export works.

| Setting | Range | If it's missing |
|-|-|-|
| `bases DEN SLC` | 1 to 8 different airports | The file is refused |
| `turn 40` | 5 to 240 minutes | 30 |
| `duty 12:00` | 1:00 to 48:00 | 9:00 |
| `flying 8:00` | 1:00 to 48:00 | 6:00 |
| `legs 6` | 1 to 99 | 4 |

A setting before the first `day` holds for every day, and one anywhere inside a day overrides it for that
day. It can't be given twice in the same place.

If anything is wrong, the server exits with status 2 before it listens, and says why:

    error: spring.txt, line 11: a leg must land later than it leaves. A time after midnight needs +1

## What's proved, and what's only tested

The proofs are about the *room*, which is given each client's commands and says what to send to whom.
Except that the server never panics, they don't cover the sockets, or reading a command or a schedule.
They hold for any bases, turn and limits, but only while the server runs, and they say nothing of how long
a reply takes. The claims about the room as a whole are in src/proofs/.

Below, you *lose your seat* if you `quit`, or if a client with no seat sends `join` once you've been away
for 10 minutes. No `join` does that while your committed plan is waiting for the reveal.

Proved, of days:
- A duel on your own schedule has exactly the legs, bases, turn and limits that were read for its day.
  Numbering the legs drops, adds and alters none, and keeps ties in order. Reading the file is only tested.
- Before its reveal, a day gives way only to one that every seated planner is asking for, and only if
  neither has committed. After the reveal, it gives way only to one that everyone who's still seated has
  asked for, or to the next one if a newcomer joins. Day 1 follows the last.
- Only your own `day` or `again` makes a request for you. It ends when any day starts, when you lose your
  seat, or when your rival loses theirs before the reveal.
- A seated planner's `day` starts the day, is kept as a request, withdraws one or is refused, just as
  described above. A refused one changes nothing.
- If a `resume` gets you your seat while your rival has a request, the reply ends with the line that names
  your rival and that day.
- A new day starts with empty plans, and doesn't cost you your seat, name, key or last result. The `quit`
  or `join` that starts it can still lose you your seat.
- The reply to `rules` is made from the bases, turn and limits that both plans are accepted and scored by.
  A made-up day's are those given above.
- The legs that are found to be out of reach are exactly those that no accepted pairing can hold. Putting
  them at the end of `legs` is only tested.

Proved, of pairings and plans:
- Both plans in a duel are for the same legs, and no edit leaves a pairing with a leg that isn't one
  of them.
- The reply to an edit calls the pairing accepted exactly when it meets the rule above, and the legs of
  such a pairing never overlap. An uncommitted plan can be committed exactly when all its pairings
  pass, and only such plans are scored.
- A seated planner's edit or commit is made in their own plan, and answered to them. An edit changes
  only the pairing that it names, and a refused one changes nothing. Until the commit, an edit is
  refused only if a leg or a position that it names isn't there.
- Until the reveal, only your own edits change your plan, and only before you commit. It's discarded only
  if you lose your seat, or a day that you asked for starts. After the reveal, neither plan changes until
  a new day starts.
- Once you have committed, nothing but your own `quit` takes away your plan, your name or your key
  before the reveal, however long that takes. A valid commit from the other seat brings the reveal, with
  that plan, even if you're away. From then on you can lose your seat, and with it a result that you
  haven't read.

Proved, of secrecy and seats:
- Until both have committed, nothing that the room sends to anyone else depends on what your plan
  holds, or on which edits you made or how many. That covers replies, refusals and news, whoever
  connects, joins, drops, resumes or quits. Your rival does learn when you commit. Timing isn't part of
  the secret: a reply's delay can hint at your plan's size, and a drop for silence shows that you were idle.
- Nobody gets your seat without your key, unless you lose it. Your 10 minutes count from the end of your
  own connection. A newcomer finds an empty plan, and no earlier result.

Proved, of scoring:
- Each leg that no crew flies counts once, however many pairings there are. Deadheads and breaches are
  counted as the rules above say, and the penalty is those three counts at the prices above.
- At the reveal, the result that's kept for each planner ends with the right verdict: the name of the
  planner with the lower penalty, or a draw, and the penalties.

Proved, of the whole server:
- It never panics, whatever clients send or a schedule holds, so no check at run time can stop it. The
  room also finishes answering every command. These don't cover running out of memory, and they rely on the
  claims of Stet's own libraries.

Only tested:
- The sockets: that a line is credited to the client that sent it, that each text goes to the client
  that the room named, and coping with slow, silent or flooding clients. A planner has to get back in
  past generated crowds, and commands have to get the same replies one by one as all at once. Games are played
  twice on the whole server, with and without one planner's edits, and the others have to get the same
  bytes.
- That no client holds up the others for more than two seconds, which is timed on the built server with
  floods of eight kinds. Generated scripts have to be carried out in order for 1 MiB of replies after a hang-up,
  and to get the error for a last line with no newline wherever they're cut short.
- That a rival's requests don't cut off a planner who reads half a kilobyte a second or more, and that she's
  told of the one that stands.
- That silence doesn't close a committed planner's connection before the reveal, and that a client whom
  news puts 2 MiB behind is dropped.
- That each key is new, and is sent only to its planner. Whoever has a key can read that seat's plan.
- That a valid `join`, `resume` or `again` is granted, that a `join` frees a seat that's no longer held,
  that the result is sent at the reveal, and that `result` still shows it later, as after a `resume`.
- That a request lasts until something ends it, that it's granted when the rival leaves after a reveal,
  and the rest of what each planner is told of it. Requests are compared with a plain model.
- Reading commands, and what each edit does to its pairing. Edits are compared with a plain model.
- Reading a schedule, refusing a wrong one, and starting on the day that `--day` names. Generated schedules
  have to read back as they were written, and the largest is played on the built server.
- The rest of the wording, including what `rules`, `legs` and `plan` show, times past midnight, and the
  plans and counts that the result shows above its verdict.
- What's in the made-up days. All 9,999 are tried.
