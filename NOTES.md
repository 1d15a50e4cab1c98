# Notes

## Rules that must always hold

1. The same tax applies to every house, including the assessor's.
2. My bill follows the cards exactly, and lists each of my openings once.
3. A room with no open path to a window gets no daylight.
4. Bricking up a window never brightens a room.
5. The assessor never gets more than half of the tax, and a darker town never pays a larger share.
6. Nobody sees or changes my remodeling before the year ends, and nothing that I order or undo
   affects a computer player's moves until then.
7. Nobody can stall a game by going silent or leaving. A visitor who fills the server, or keeps it
   busy, doesn't cut me off or hold up my turns, however little memory it has.
8. A finished game's result never changes, and is what its players were told when it ended.
9. A key shows only its own game's result, and never takes another player's seat. It never passes off
   an earlier game's result as that of my last game.
10. A computer player never cheats. It makes only moves that I could make in its seat.
11. Computer players alone never keep a game going or a town open.
12. The share and the pay that I'm shown follow from the tax and the daylight that I'm shown, by the
    same rule as at the year's end.
13. Asking about the assessor's pay changes nothing in the game.

## Other rules

These are the ones that neither SPEC.md nor README.md gives.

### A game

- Each assessor is dealt a new hand: two counting cards, four brackets and three exemptions.
- A house has nine rooms, twelve openings at the start, and eight inner doors. Two of the doors are
  shut for the whole game, and stop light as a wall does. The rest stay open.
- Bricking up part of a merged window splits it. Nothing else unmerges one.
- A command with several jobs is carried out whole or not at all. `levy` and `done` are final.
- The town's average daylight and the assessor's pay are rounded down. Nobody can run out of money,
  and a tied win is shared.
- `pay` always ends with "This leaves out your neighbors' jobs, which are secret." Before the levy it
  gets `! Wait until the tax is levied.`, and outside a game it's refused as `try` is.
- A turn of more than 30 seconds has a reminder 30 seconds before it ends.
- A late `done` gets `! That year has already ended.`, and nobody else is told. That also goes for a
  player whom the game stopped waiting for while they were away, and it stops when the game ends.

### Results and towns

- A game that every person has left for two minutes is abandoned, and the town keeps its earlier
  result. But one that has reached its last year by then, as it can with short turns, is finished.
- Between games, a result's players can ask about each other, even about one who has left or a
  computer player that was dismissed. Someone who joined afterward can't ask, under any name.
- A result holds no seat and no name. A player who is sent it by `rejoin` stays connected, but isn't
  in the town or connected to it, and nobody else is told. Ten minutes after its game ended, its keys
  are wrong keys, except for players who still have a seat.
- The line about an abandoned game is "Your last game was abandoned, and has no result. This is the
  one before it." Someone who leaves and joins again has a new key, and their old one isn't told.
- A town that everyone has left is closed once it has no game, and no result that's less than ten
  minutes old. Until then it counts toward the server's limit.
- A town is as new as the `join` that found it closed. Rejoining, or starting another game, doesn't
  make it newer. Memory never stops anyone joining a town that's open.

### Computer players

- A computer player takes the first name that's free in town of wren, hooke, pepys, defoe, locke and
  swift. Its level is shown when it arrives and in each "In town:" list, and nowhere else.
- A person who takes a computer player's place sits at the end of the order, and can't have its name.
  A refused `join` removes nobody.
- The same position always gets the same move from a computer player. Its `done` is announced, and it
  never counts as connected.

### Connections

- A name or a town is up to 12 ASCII letters and digits. Case is ignored everywhere.
- A mistyped command gets a line that begins with `!`, and the connection stays open. A level or a name
  that can't be read is refused in that way even during a game.
- A connection is closed for a wrong key, when its seat is taken back by `rejoin`, for a line over 256
  bytes, for falling 64 KB behind in reading, for leaving a reply stuck unread for a minute, or for
  ten minutes of silence before joining or partway through a line.
- A new connection is let in even while others keep the server busy. Every line waits in the queue,
  even a blank or mistyped one, and that wait isn't a pause. A line counts as arriving when it's run,
  and applies to the turn that it's run in, unless it's a late `done`.
- A player who hangs up without reading has up to ten lines run, counted from their last one-second
  pause. Any more may be dropped, as may those still waiting when there's news that can't be sent.
