# Notes

## Open questions
None.

## Rules that must always hold
1. A push turns the whole linked group of doors, or none of them.
2. A jam names its cause, and the cause is really there.
3. Nobody passes through a wing, and neither does luggage.
4. Nobody lands on an occupied square, and no door makes anyone or anything vanish.
5. However stuck I am, giving up my job takes me back to the lobby.
6. A preview changes nothing, and shows just what the move would do if I made it now.
7. The lobby always has a job for me: the board always has one grand job and four ordinary ones.
8. My suitcase and I are on the floor exactly when I have a job, and I only lean on a wing that's beside me.
9. A porter only ends my job if I or my suitcase has been on row 8 for the whole of the last minute, and a guest who had no way in gets in by it. Nobody's tips change. If everyone who has anything on row 8 is lingering, I can take any job on the board from the lobby.
10. I deliver when my suitcase and I both reach the room, but a grand suitcase only after a heavy door has swept it during that job. A delivery pays out exactly its job's tip, once, and only to me and to those who really shoved for it.
11. However much the others say or call for a shove, it never makes me miss news of the game that's waiting for me at the server.
12. A swap moves just me and the one guest or suitcase that I swap with, and turns no door. One that's refused changes nothing, and the reply says why.
13. However long another guest's path is, I hear at most once that it carries me, and once that it carries my suitcase. Each names the last square that it carried that one to.

## Other rules
Jobs
- The lobby is off the floor, and has room for everyone. A guest enters from it on two free squares along the south wall, with no wing between them. If there are none, and a porter can't free any, the job stays on the board and they try again.
- A job that's taken is replaced at once, and the oldest every two minutes, each by one of its own kind. One that's given up is gone.
- If one move takes a guest off row 8 and brings their suitcase onto it, or the other way round, that's no break in their minute.

Moves
- The steps on one line happen with nothing in between. If one is stopped, the earlier ones stand.
- A preview doesn't foresee the motors or other guests.
- A guest changes places with their own suitcase by stepping into it. Their suitcase stays behind when they change places with a trunk.
- A swap can finish a delivery for either guest, or both, and the other guest hears of the swap first. A swap with a guest or a suitcase behind a wing is refused, as in "You can't swap through a wing of door g7:h8." Any other that's refused, such as one toward a trunk, gets "There's nobody there to swap with."
- A shove is two guests pushing the heavy doors the same way, and only then is a jam of theirs found. Someone who pushes the other way doesn't help, but doesn't stop two others. A lean lasts through a jam, a refused swap, or a swap with the guest's suitcase.
- A jam with several causes names just one. A jammed motor tries again at each beat.
- A guest's wedge comes out when they use it elsewhere, or return to the lobby in any way.

Grand jobs
- While a suitcase is waiting, "It has yet to be swept by a heavy door." follows the line "Your suitcase is … at …", and appears nowhere else.
- Only a push calls for a shove. It does even when someone is shoving against it, but not when the heavy doors jam.
- A guest reads of their own suitcase being ready, and of their own share, even one of $0, but not of anyone else's. A helper whose `take` has a porter end the grand job reads that it's off in their reply.

Connections
- A name is 1 to 16 letters, in any case, and belongs to one connection at a time. It and its tips last as long as the connection. Disconnecting gives up the job.
- The names You, Your and Help are reserved. `quit` at the prompt for a name ends the connection.
- The server takes 500 connections, and lines of 256 bytes. A longer line is refused, and at the prompt for a name it ends the connection.
- A connection is slowed to 10 lines a second, of any kind. It can save up a burst of 50, but doesn't start with one.
- A guest who types nothing for 15 minutes is checked out, so that they don't block the way for good. While their connection is too full to write to, it's 15 minutes without reading that ends their stay.
- A guest with too much talk or news of the game waiting misses that kind until they catch up, and is told once: "You missed some talk." or "You missed some news." What's passed on stays in order.
- When the server is told to stop, each guest gets the whole reply to each line that was carried out, and then "The hotel is closing. Goodbye." Their other lines are dropped, and so is one that's half typed. If everyone is reading, that takes under a second, and there's no warning.
