# The Revolving Door Hotel

This is a game for many players, who reach it over TCP. They share a maze in which every wall is a
wing of a revolving door. You take a job in the lobby, and earn a tip by getting a suitcase to its
room. Your push may turn doors on the far side of the hotel, carry a stranger somewhere new, or jam
against their luggage.

## Running it

Build the server and start it:

    stet build
    tmp/main --listen 127.0.0.1:4000

Then connect with any line-by-line client, such as `nc 127.0.0.1 4000`. There are no passwords, and
nothing is saved. The server exits with 2 if its options are wrong, and with 1 if it can't listen.

## Your first delivery

Try this alone on a fresh server. Type what follows each `>`, as slowly as you like, though a guest
who is silent for 15 minutes is checked out. A `…` stands for text that's left out here.

    This is the Revolving Door Hotel. What name, please?
    > Ann
    Welcome, Ann. Every wall here is a wing of a revolving door.
    …
    > take
    …
    Job …: a suitcase of … to room … at …, for $….
    You're at g8. Your suitcase is in tow at h8.
    > wwnw
    …
    You're at d7. Your suitcase is in tow at e7.
    > n
    …
    Door d6:e7 turns clockwise.
    Your push carries you to d6.
    Your push carries your suitcase to d7.
    …

Each letter of `wwnw` is a step to the west or the north. The last `n` walked into a wing, and so
pushed its door round. Every move draws the whole map, and columns d to f of its last three rows
now look like this:

        d   e   f
    6   @ |###| . |
          o       o
    7 |[@]| .   . |
      o       o---
    8 | .   .   .

Your job's room, its tip and what's in the suitcase were drawn at random. Find that room in this
table, and type its path on one line.

| Room | Path |
|-|-|
| 101 | `nwesnwwwew` |
| 102 | `sseeeeeeeneenssennwnne` |
| 201 | `nwesnwwnwn` |
| 202 | `sseeeeeeeneenssennwnnwneesn` |
| 301 | `nwesnwwnwnnn` |
| 302 | `nwesnwwnwnesenwnenwwssenssennnsnee` |
| 303 | `sseeeeeeennwwsenesnnensnnewnnww` |
| 304 | `sseeeeeeeneenssennwnnwneesnnn` |

The reply ends like this, and `who` then shows your tip:

    Delivered! Room … sends you back to the lobby with a $… tip.
    You're in the lobby. Type 'jobs', or 'take' one.

Two things depend on when you type. Motors turn the doors that are marked `M`, so their wings differ
from one map to the next, but these paths keep clear of them. And if you wait in the lobby, you hear
of a new job every two minutes, and `take` may give you a later one.

## Playing

Your suitcase follows you as you walk, but pushing a door takes both hands, so go back for it or have
a wing sweep it along. You deliver when either of you is on your room's mat, and the other is next to
it with no wing between.

| Command | What it does |
|-|-|
| `jobs`, `take`, `take 3`, `take grand` | Read the board, and take the oldest ordinary job or the one that you name. |
| `n`, `e`, `s`, `w`, `nne` | Step or push, once or several times. `news` by itself isn't a path, so type `go news` for that one. |
| `preview nne` | See what those steps would do. |
| `swap n` | Change places with the other guest, or their suitcase, on that side of you. |
| `drop`, `grab` | Stop towing your suitcase, or start again. |
| `wedge n`, `unwedge`, `kick n` | Wedge the door on that side of you, take your wedge back, or kick out anyone's. |
| `give up` | Drop the job and return to the lobby, from anywhere. |
| `look`, `doors`, `who` | See the map, the gears and motors, or the guests and their tips. |
| `say hello`, `help`, `quit` | Speak to everyone, list the commands, or leave. |

| On the map | What it is |
|-|-|
| `@`, `[@]` | You and your suitcase. Another guest and theirs look like `Ann` and `[A]`. |
| `<*>` | The mat of your room. The other mats show their rooms' numbers. |
| `---`, `\|` | A wing of a door. |
| `o` | A door. Step into one of its wings, and it makes a quarter turn, sweeping along whatever its wings meet. |
| `1` to `5` | Doors with the same digit are geared together. |
| `H` | Heavy doors, also geared together. Push one and you lean on it, until a second guest shoves too. |
| `M` | A motor turns this door every five seconds, and `doors` says which way. It can't be pushed. |
| `X` | A wedged door, which holds its whole group. |
| `###` | A lost trunk, which jams any wing that meets it. Step into it to change places with it. |

### Swaps
A step bumps into another guest or their suitcase, but you can `swap` places with either, and they
needn't agree. Your own suitcase stays where it is, and wedges and towing are left as they were. A swap
can't go through a wing or be part of a path, and it has no preview.

### Grand jobs
One of the five jobs is *grand*, and tips four times as much. Its suitcase is *waiting*, and can't be
delivered, until a turn of the heavy doors sweeps it. Get it onto one of the four squares around an
`H` and push a heavy door, and everyone hears you call for a shove, and which way to push. The other
guests whose shove first sweeps it are its *helpers*. When you deliver, they share a quarter of the
tip equally, rounded down to a dollar each, and you get the rest. They're paid wherever they are,
unless they've disconnected. If your job ends in any other way, nobody is paid.

### News
Each reply ends with an empty line. News arrives between replies, on lines that begin with `* `. Talk
and news of the game may each have 16 KB waiting for you, and you're told if you miss some of either.
A call for a shove counts as talk. However often another guest's path carries you, you hear only of
the last time, and likewise for your suitcase.

### Tidying
Every two minutes, if nobody is out on a job, the doors and trunks are put back as they began. Until
then, trunks can wall a room off.

### Porters
You're *lingering* once you or your suitcase has been on row 8 for the last 60 seconds of your
present job, without a break. The minute starts at `take`. It starts again whenever one of you comes
onto row 8 while neither was there, by anyone's step, push or swap, even partway through a path.
Moving along row 8 doesn't restart it, and nor does one of you leaving while the other stays.

If a `take` finds every way in crowded, a porter sends back the fewest lingering guests whose going
opens one, just as if they'd given up. Of equally few, those go whose earliest job was taken first,
and then likewise for the next. If their going can't open a way in, nobody goes. So guests who keep
taking fresh jobs, or leaving row 8 and coming back, can still crowd the way in.

## What's proved and what's tested

What's proved holds for any layout of doors and any crowd. The proofs have two limits:
- They cover what happens in the hotel. How a line is read and how a reply is worded are only tested.
- They assume that a command doesn't panic, which is to stop on an internal error. Only `give up` is
  proved never to. A panic would undo the command and disconnect its guest, or skip one round of the
  motors, of new jobs or of tidying.

### Steps, swaps and previews
These are proved:
- Two guests or pieces of luggage are never on the same square.
- No step, swap or turn takes anything through a wing, or makes it appear or vanish.
- A step that meets no wing moves you, and at most your own suitcase or a trunk that you step into.
  Only the outside wall, another guest or their suitcase can stop it.
- A path is followed in order, until it ends, a step is stopped or you deliver.
- A swap exchanges you with the other guest, or their suitcase, on that side. It moves nothing else,
  and changes no door, wedge or towing, though a delivery may follow. No other command makes a swap.
- A swap is refused exactly when there's no such guest or suitcase, or a wing is between you. Then
  nothing changes, nobody is sent news, and the reason that you're given is true.
- A preview changes nothing, and sends nobody news. It reads just as the move does, if you make the
  move before anything else changes.

These are only tested:
- `drop` and `grab` stop and start towing.
- A push or a swap reports the right moves.

### Doors and wedges
These are proved:
- A push with nothing in its way turns that door the way that you pushed it, and takes you along.
- A heavy door needs a second guest shoving the same way. A door with a motor can't be pushed.
- You only lean on a wing that's beside you. You stop when it turns, or when you try another step,
  are swept away, are moved by a swap or leave.
- A turn moves every door of its group and no other. Or else it jams, and no door, guest or luggage
  moves.
- A turn jams exactly when a wedge, a trunk or a collision is in its way, and the cause that it gives
  is really there.
- Each time the motors run, each is tried once, and always the same way round.
- You have one wedge at most. Moving it, taking it back, having it kicked out or leaving disturbs
  nobody else's.
- Tidying never happens while anyone is out on a job, and changes no tips or jobs.

These are only tested:
- The doors and gears are read rightly from the plan, and the map shows them.
- A wedge is named first among several causes of a jam.
- The motors turn on time.
- An empty floor is put back as it began, and a lone guest can then deliver an ordinary suitcase to
  every room.

The server checks as it starts that the plan has at most five trunks, and doesn't link two doors that
share a square.

### Jobs and tips
These are proved:
- The board always has one grand job and four ordinary ones.
- From the lobby you get the job that you ask for, unless every way in is crowded. It then comes off
  the board.
- You and your suitcase are on the floor exactly when you have a job.
- You deliver exactly when you've reached your room with a suitcase that isn't waiting. That's so
  after each step, swap or motor's turn, whoever caused it.
- A delivery pays out exactly its job's tip, once, and only to its guest and its helpers. No command
  or motor changes tips in any other way.
- Giving up always puts a checked-in guest in the lobby, and takes their suitcase and their wedge off
  the floor. It changes nobody's tips, and ends nobody else's job.

That new jobs are posted on time is only tested.

### Grand jobs and shares
These are proved:
- A grand suitcase starts out waiting. It stops waiting when a shove turns the heavy doors and they
  move it, and in no other way.
- Its helpers are just the other guests whose shove made that turn, and nobody is added later. An
  ordinary job has no helpers.
- Every helper is checked in, so a newcomer to a name inherits no share.
- Each helper's share is worked out as an equal part of a quarter of the tip, rounded down.

These are only tested:
- Each helper is then paid that very sum.
- A grand job tips four times as much, and job 5 is the first.
- A guest calls for a shove at the right times, and the call gives the right sum and directions.
- Each heavy door in the plan has four wings, so a shove sweeps all four squares around it.

### Lingering and porters
These are proved:
- Your minute is running exactly when you or your suitcase is on row 8. It lasts through a path or a
  swap, unless that leaves neither of you there, even for one step.
- No command or motor starts your minute earlier than now, so you're only lingering after a whole
  minute there.
- A `take` only ends your job if you're lingering, the newcomer had no way in, and they come in on a
  square that you or your suitcase had. Nobody's tips change.
- If everyone with anything on row 8 is lingering, you can take any job on the board from the lobby.

These are only tested:
- No other command starts your minute again, and the clock is read rightly.
- A porter sends back the fewest guests, and the earliest of equally few.
- A porter still acts when only some of those on row 8 are lingering.

### News and connections
These are proved:
- Talk, including a call for a shove, never displaces news that's waiting for you. Nor does it use
  any of the 16 KB for news of the game.
- A line of that news is queued for you whenever there's room, unless you've missed some and have yet
  to catch up.
- Of the times that a path carries a guest or a suitcase, just the last is picked as news. All of the
  path's other events are picked too, in order.
- The command `news` changes nothing.

If you aren't reading, talk can still fill your connection. You then miss any news of the game past
those 16 KB.

These are only tested:
- The room that's left for news is counted rightly, and the news is sent to the right guests.
- What's picked from a path is passed on, with each ride in its place among the rest.
- Reserved names are refused, and each command is handed to the right function.
- A guest is checked in for just as long as they're connected.
- The limits on lines, pace and news are kept.
- The server copes with races between guests, and with 500 guests at once.
- Everyone gets whole replies and a prompt goodbye when the server is told to stop.

## The code

The code is in src/. A line that a guest types goes down the first four rows of this table.

| Files | What they do |
|-|-|
| `main`, `session`, `names`, `commands` | They start the server, handle each connection and read its lines. |
| `state`, `guests`, `jobs` | They carry out each command, and keep the tips, the news and the board. |
| `hotel`, with its parts `moves`, `swaps`, `wedging`, `deliveries`, `grand`, `minutes`, `porters` and `events` | They are the rules of play. |
| `floor`, `turns`, `doors`, `grid` | They are the mechanics of the maze. |
| `replies`, `narration`, `picture` | They word the replies and the news, and draw the map. |
| `plan`, `blueprint` | They hold a drawing of the hotel, and read it. |
| `clockwork` | It runs the motors, posts new jobs and tidies the floor. |

These files are only for proofs:

| File | What it says |
|-|-|
| `outcomes` | What a step, a push or a swap has to do. |
| `pay` | Who is paid, and how much. |
| `sweeps` | What readies a grand suitcase, and who its helpers are. |
| `lingering` | When a guest's minute runs. |
| `clearing` | What a porter may and must do. |
| `promises` | That giving up always works, and that a preview comes true. |

A module's tests are beside it, and the slow models are in hotel.tests and state.tests. src/scenes/
tests the whole server on a simulated network, with a file for each topic, and the helpers that they
share are in src/main.tests. test/visit.py loads the built server over real sockets.

Run `stet prove` for the proofs, and `stet test --scripts` for all the tests.
