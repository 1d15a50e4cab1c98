# Notes

## Open questions about the spec

- **Can players open and shut doors?** The spec lets them change only windows, so each door is
  open or shut for the whole game, and a shut door stops light as a wall does.
- **How do daylight and money compare?** The spec gives no rate. One point of daylight for one year
  is worth one shilling, and nobody can run out of money.
- **Should a game outlive the server?** The spec doesn't ask for it, so games are kept in memory.

## Rules that must always hold

1. The same tax applies to every house, including the assessor's.
2. My bill follows the cards exactly, and lists each of my openings once.
3. A room with no open path to a window gets no daylight.
4. Bricking up a window never brightens a room.
5. The assessor never gets more than half of the tax, and a darker town never pays a larger share.
6. Nobody sees or changes my remodeling before the year ends.
7. Nobody can stall a game by going silent or leaving.
