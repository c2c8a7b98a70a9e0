# Notes

## Open questions
- Should tips outlast a connection? SPEC.md has no accounts and saves nothing, so for now a guest's name and tips last until they disconnect, and a restart resets the hotel.
- What is a coordinated shove? Here it's two guests pushing the heavy doors the same way, which one guest can't turn.
- Is the outside wall a wing too? Here it's the one wall that stays put.

## Rules that must always hold
1. A push turns the whole linked group of doors, or none of them.
2. A jam names its cause, and the cause is really there.
3. Nobody passes through a wing, and neither does luggage.
4. Nobody lands on an occupied square, and no door makes anyone or anything vanish.
5. However stuck I am, giving up my job takes me back to the lobby.
6. A preview changes nothing, and shows just what the move would do if I made it now.
7. The lobby always has a job for me, and I'm tipped once, when my suitcase and I both reach the room.
