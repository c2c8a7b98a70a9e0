# Reviews

## 2027-01-08: independent review

Tried on the built server:
- 17,000 random moves by twelve guests, with wedges, shoves and previews, against a separately written model. Every map and every kind of refusal agreed. The model had no motors, and the games had just one delivery.
- A search for layouts that guests can get into and nobody can get out of.
- Odd names, bytes that aren't UTF-8, control characters, lines at and over the limit, and half-closed connections.
- Floods of several kinds of line, from 1 to 490 connections. Another guest's replies took 0.13 s at worst.

No input caused a panic, in paying tips, writing replies or anywhere else.

### Bugs, worst first
1. **One guest could wall off rooms 202 and 304 until a restart.** After `take`, `drop`, the 407 steps of `barricade` in src/main.tests and `quit`, the trunks jammed every door that led to them, and the board went on offering those rooms. An empty floor is now tidied every two minutes. What to do in a hotel that's never empty is an open question in NOTES.md.
2. **Reconnecting got round the pace.** Repeating a name, 49 `say` lines and `quit` sent everyone 458,000 lines in five seconds, where NOTES.md allowed 100, and made them miss news. Fixed.
3. **Lines that were too long, and tries at a name, weren't paced.** One connection got millions of replies in five seconds. Fixed.

README.md also called it proved that every motor turns clockwise. Two of the four don't, and `doors`
says so, so the words were corrected.

### For the owner to decide
The owner has since settled the open question above, and these four have been mended.
- **Five guests can shut everyone else out.** If they `take` and stand still, the rest get "Every way in from the lobby is crowded", for 15 minutes or for as long as the five type anything. A guest who lingers at the south wall could be sent back to the lobby instead.
- **Chat can crowd out news of the game.** The pace is for each connection, so when 100 speak at once, even a guest who reads promptly misses news, which could be of a delivery. Speech could be dropped first, or paced for each address.
- **Some words are paths.** `news` and `see` move a guest who's out on a job. They could be refused unless they follow `go`.
- **A guest can be called You,** and others then read "Your push carries You to g6." The name could be reserved.
