# The Revolving Door Hotel

A shared maze in which every wall is a wing of a revolving door. Take a job in the lobby, and get a
suitcase to its room. Your push may turn doors on the far side of the hotel, carry a stranger
somewhere new, or jam against their luggage.

    stet build
    tmp/main --listen 127.0.0.1:4000

Players connect with any line-by-line client, such as `nc 127.0.0.1 4000`, and type a name. There
are no passwords, and nothing is saved.

## Playing

Try `take`, `preview wwnwn`, and then `wwnwn`. Each move draws the map. Here are its bottom rows:

    6 | . | . | .   @ |###| . | . | . | .   .   . | .   . | . |
      |    ---M---    o       o       1--- ---o--- ---3---    |
    7 | . | .   . |[@]| .   . | .   .   . | . | . | .   .   . |
      |   2---    o       o--- ---o       o       5    ---o   |
    8 | .   .   . | .   .   .   .   .   .   .   . | .   .   . |
      +======================== lobby ========================+
    Door d6:e7 turns clockwise.
    Your push carries you to d6.
    Your push carries your suitcase to d7.

You're `@`, and `[@]` is your suitcase. It follows you as you walk, but pushing a door takes both
hands, so go back for it or have a wing sweep it along. Get either of you onto your room's mat,
`<*>`, with the other next to it and no wing between, and you're tipped.

| On the map | |
|-|-|
| `o` | A door. Step into one of its wings, and it makes a quarter turn, sweeping along whatever its wings meet. |
| `1` to `5` | Doors with the same digit are geared together. |
| `H` | Heavy doors, also geared together. Push one and you lean on it, until a second guest shoves too. |
| `M` | A motor turns this door every five seconds. It can't be pushed. |
| `X` | A wedged door, which holds its whole group. |
| `###` | A lost trunk, which jams any wing that meets it. Step into it to change places with it. |

| Command | |
|-|-|
| `jobs`, `take`, `take 3` | Read the board, and take the oldest job or the one that you name. |
| `n`, `e`, `s`, `w`, `nne` | Step or push, once or several times. |
| `preview nne` | See what those steps would do. |
| `drop`, `grab` | Stop towing your suitcase, or start again. |
| `wedge n`, `unwedge`, `kick n` | Wedge the door on that side of you, take your wedge back, or kick out anyone's. |
| `give up` | Drop the job and return to the lobby, from anywhere. |
| `look`, `doors`, `who` | See the map, the gears and motors, or the guests and their tips. |
| `say hello`, `help`, `quit` | |

Each reply ends with an empty line. News arrives between replies, on lines that begin with `* `.

## What's proved and what's tested

Proved, for any layout of doors and any crowd:
- Two guests or pieces of luggage are never on the same square.
- A turn moves every door of its group and no other, or else it jams and no door, guest or luggage moves.
- A turn jams exactly when a wedge, a trunk or a collision is in its way, and the cause that it gives is really there.
- A step or a turn never takes anything through a wing, or makes it appear or vanish. A step is only refused for something that's really in the way.
- Giving up always puts you in the lobby, and takes your suitcase and your wedge off the floor.
- A preview changes nothing.
- The board is always full, and a job that's taken down is no longer on it.

Only tested:
- That a push asks for the right turn, including who counts toward a shove, and the motors' timing.
- That a preview reads the same as the move, that a suitcase is towed, and that a delivery is noticed and tipped once.
- That a lone guest can deliver to every room, over one long run of jobs.
- Reading commands, the map, the wording of jams and news, races between guests, and 500 guests at once.

Checked at run time: that the plan doesn't link two doors that share a square, at startup, and that
the squares a guest enters on from the lobby are free.

## The code

In src/, `grid`, `doors`, `floor` and `turns` are the mechanics, and `plan` is a drawing of the hotel.
`hotel`, `moves`, `wedging` and `jobs` are the rules of play. `state` carries out each command,
`picture` and `narration` show the result, and `talk` handles a connection.
