# Reviews

## 2027-01-08: independent review

Tried on the built server:
- 17,000 random moves by twelve guests, with wedges, shoves and previews, against a separately written model. Every map and every kind of refusal agreed. The model had no motors, and the games had just one delivery.
- A search for layouts that guests can get into and nobody can get out of.
- Odd names, bytes that aren't UTF-8, control characters, lines at and over the limit, and half-closed connections.
- Floods of several kinds of line, from 1 to 490 connections. Another guest's replies took 0.13 s at worst.

No input caused a panic, in paying tips, writing replies or anywhere else.

### Bugs, worst first
1. **One guest could wall off rooms 202 and 304 until a restart.** After `take`, `drop`, the 407 steps of `barricade` in src/main.tests and `quit`, the trunks jammed every door that led to them, and the board went on offering those rooms. An empty floor is now tidied every two minutes. What to do in a hotel that's never empty is an open question in NOTES.md.
2. **Reconnecting got round the pace.** Repeating a name, 49 `say` lines and `quit` sent everyone 458,000 lines in five seconds, where NOTES.md allowed 100, and made them miss news. Fixed.
3. **Lines that were too long, and tries at a name, weren't paced.** One connection got millions of replies in five seconds. Fixed.

README.md also called it proved that every motor turns clockwise. Two of the four don't, and `doors`
says so, so the words were corrected.

### For the owner to decide
The owner has since settled the open question above, and these four have been mended.
- **Five guests can shut everyone else out.** If they `take` and stand still, the rest get "Every way in from the lobby is crowded", for 15 minutes or for as long as the five type anything. A guest who lingers at the south wall could be sent back to the lobby instead.
- **Chat can crowd out news of the game.** The pace is for each connection, so when 100 speak at once, even a guest who reads promptly misses news, which could be of a delivery. Speech could be dropped first, or paced for each address.
- **Some words are paths.** `news` and `see` move a guest who's out on a job. They could be refused unless they follow `go`.
- **A guest can be called You,** and others then read "Your push carries You to g6." The name could be reserved.

## 2027-01-08: second review, after porters, grand jobs and swaps

Tried on the built server:
- 60,000 commands by 6, 12 and 24 guests, against a separately written model with motors, swaps, porters and grand jobs. The maps, replies, tips and each guest's news agreed, through 925 deliveries, 444 shares, 1,187 swaps and 19 guests sent back by a porter. The model didn't follow the board or the order of a reply's events. Just one delivery was by a swap, and none by a motor.
- Odd names and speech, odd spellings of `swap` and `take`, lines at and over the limit, and quitting and coming back under the same name.
- Floods of `take` and `give up`, and of `who`, from 499 connections, and the longest previews and endless lines from 40 to 50. Another guest's replies took 0.23 s at worst.
- A quarter of an hour of real time, as a guest who's silent, stops partway through a line, or doesn't read. Each was checked out.

**No bug was found.**

### For the owner to decide
The owner has since decided this, and it has been mended.
1. **A stranger's swap can cost a guest their job, with no time to react.** Ann types `take` and `wwnw`, so she's at d7 and her suitcase at e7, with nothing on row 8. A minute later Bo, Cy, Di, Ed and Flo `take`, and Gus's `take` is refused as crowded. Cy types `swap n`, which puts Ann's suitcase on e8. Gus's next `take` has a porter send Ann back at once, though she has blocked the way only for a moment, and not by choice. That follows the rules as they're written, since the minute counts from her `take`. It could count from when she or her suitcase came onto row 8.

The owner has already accepted these three gaps. Each is still there:
- Five guests who each took a fresh job every 50 seconds kept a sixth out for the whole 140 seconds of the trial.
- With one other guest standing on the floor, the trunks of `barricade` stayed put past the tidying, and the board still offered room 304.
- A guest who isn't reading can miss news once talk has filled their connection. Swaps are a new way to cause that: the owner of a suitcase heard of 319 of 600 swaps, and then "You missed some news."

## 2027-01-08: third review, of what the second left out

Tried on the built server:
- 11,000 commands by four guests who planned their routes, against a separately written model that also follows the board, the order of a reply's events, `who`, the motors' jams in `doors`, and calls for a shove. All agreed, through 313 deliveries: 95 by a motor, 26 by a stranger's swap and 29 by a stranger's push. Of the 313, 133 were grand, to all eight rooms, with 144 shares. The games had 2,118 jobs taken, 20 aged off and 12 tidyings. They had no wedges or porters, and no swap that finished two deliveries at once.
- Four minutes of the longest speech, with jobs being taken, among 499 guests, 97 of whom didn't read. The server's memory stayed at 16 MB, and nobody who was reading was cut off.
- Stopping the server while it's busy, restarting it on the same port, a port that's in use, and bad options.
- Speech with emoji, joiners and right-to-left text, odd job numbers, CR LF at the limit of a line, and README.md's example.

**No bug was found.** Three small things were seen, and not counted:
- A guest who has saved up gets 51 lines answered at once: the burst of 50, and one more.
- A guest who hangs up while they're being slowed keeps their name for up to a tenth of a second. After `quit`, it's free at once.
- At a shutdown, a script with many lines still waiting has its connection reset, with no goodbye.

### For the owner to decide
This has since been mended, as have the burst and the shutdown, and the last two questions are settled.
1. **One line from a stranger can make a guest miss news, however promptly they read.** On a fresh server, before the motors first turn, Ann and then Bo `take`. Ann types `neeseeneenssenn`, and Bo types `neeeneeeene`, which brings both to door m5:n6. Bo then types `eswn` 64 times on one line, which carries Ann and her suitcase round and round. That's 18 KB of news at once, so she hears 455 of its 512 lines, and then "You missed some news." It follows the 16 KB rule, and `look` shows her where she is. But the gap that was accepted is for a guest who isn't reading. She could be told just where a path leaves her and her suitcase.

The second review's question about swaps and porters is still open, as is the one in NOTES.md.
