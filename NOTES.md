# Notes

## Open questions about the spec

None.

## Rules that must always hold

1. The same tax applies to every house, including the assessor's.
2. My bill follows the cards exactly, and lists each of my openings once.
3. A room with no open path to a window gets no daylight.
4. Bricking up a window never brightens a room.
5. The assessor never gets more than half of the tax, and a darker town never pays a larger share.
6. Nobody sees or changes my remodeling before the year ends. How long a reply takes needs no test.
7. Nobody can stall a game by going silent or leaving. A visitor who fills the server, or keeps it
   busy, doesn't cut me off or hold up my turns, however little memory it has.
8. A finished game's result never changes, and is what its players were told when it ended.
9. A key shows only its own game's result, and never takes another player's seat. It never passes off
   an earlier game's result as that of my last game.
10. A computer player never cheats. It makes only moves that I could make in its seat, and nothing
    that I order or undo affects its moves before the year ends.
11. Computer players alone never keep a game going or a town open.
12. The share and the pay that I'm shown follow from the tax and the daylight that I'm shown, by the
    same rule as at the year's end.
13. Asking about the assessor's pay changes nothing in the game.

## Other rules

- Games and results are kept only in memory, and end with the server.
- A town is open to anyone who knows its name, with no host or password.
- Players are the assessor in the order that they arrived. Nobody can join a game in progress.
- Each assessor is dealt a new hand: two counting cards, four brackets and three exemptions.
- A house has nine rooms, twelve openings at the start, and eight inner doors, of which two are shut.
- Each door is open or shut for the whole game, and a shut door stops light as a wall does.
- One point of daylight for one year is worth one shilling, and nobody can run out of money.
- Bricking up part of a merged window splits it. Nothing else unmerges one.
- A command with several jobs is carried out whole or not at all. `levy` and `done` are final.
- The town's average daylight and the assessor's pay are rounded down. A tied win is shared.
- `pay` takes the asker's house with their jobs so far, and every other house as it was when the year
  began, even if its owner is done or is a computer player. Its third line is always "This leaves out
  your neighbors' jobs, which are secret." `try` ends with just the first two, for no jobs at all.
- Any player can ask for `pay` from the levy until the year ends, even after `done`. Before the levy
  it gets `! Wait until the tax is levied.`, and outside a game it's refused as `try` is.
- There's a reminder 30 seconds before a turn ends. Then an assessor who hasn't levied plays cards
  1, 3 and 7, and a player who isn't done has their jobs so far built.
- When the town stops waiting for a player's remodeling, their first `done` in the next ten seconds
  gets `! That year has already ended.`, and nobody else is told. That stops when the game ends. Any
  other command applies to the turn in which it arrives.
- A player who leaves a game keeps their seat until it ends, and goes on paying tax. After two
  minutes the game stops waiting for them. A town that everyone has left for that long is closed,
  unless it holds a result that's less than ten minutes old.
- A game that every person has left for two minutes has no result, and the town keeps its earlier
  one, unless the game had reached its last year. That year is then finished. So if short turns
  bring a game to its last year before everyone has been away for two minutes, it gets a result.
- Rejoining closes any connection that still holds the seat. A wrong key closes the connection.
- After a game, those who are still connected can `start` another. Until then they can ask about any
  of its players, even one who has left. Someone who joined afterward can't, under any name.
- A town keeps only its latest result, which holds no seat and no name. After ten minutes its keys
  are wrong keys, except for players who still have a seat.
- If a key was in a later game that had no result, its scores come after "Your last game was
  abandoned, and has no result. This is the one before it." The ten minutes still count from the
  finished game's end. Someone who leaves and joins again has a new key, and their old one isn't told.
- A player who is sent a result by `rejoin` stays connected, outside the town. Nobody else is told.
- A name or a town is up to 12 ASCII letters and digits. Case is ignored everywhere.
- A mistyped command gets a line that begins with `!`, and the connection stays open.
- A connection is closed for a line over 256 bytes, for falling 64 KB behind in reading, for leaving
  a reply stuck unread for a minute, or for ten minutes of silence before joining or partway through
  a line.
- A player who hangs up without reading has up to ten lines run, counted from their last one-second
  pause. Any more may be dropped, as may those still waiting when there's news that can't be sent.
- A new connection is let in even while others keep the server busy. Every line waits its turn, even
  a blank or mistyped one, and it counts as arriving when it's run. Time in the queue isn't a pause.
- The server holds 10,000 towns, or ten for each MB of its memory if that's fewer, counting those that
  hold only a result. When it's full, a new town displaces just one other: of those with nobody
  connected, the one that was founded last. If every town has someone connected, the new one is
  refused. Memory never stops anyone joining a town that's open. There's no limit for each address.
- A town is founded by the `join` that finds it closed. Rejoining, or starting another game, doesn't
  make it newer. Someone who has only been sent its result isn't connected to it.
- A computer player takes the first name that's free in town of wren, hooke, pepys, defoe, locke and
  swift. Its level is shown when it arrives and in each "In town:" list, and nowhere else.
- A person who joins a town of six takes the place of the computer player that was invited last, and
  sits at the end of the order. Its name counts as taken, and a refused `join` removes nobody.
- A computer player moves as soon as it may, and the same position always gets the same move. Its
  `done` is announced. It never plays for a person.
- A computer player has no key, and never counts as connected. It stays for the next game, and leaves
  when there's no game and no person in town. It stays in a result even after it's dismissed.
- A level or a name that can't be read is refused as a mistyped command, even during a game.
