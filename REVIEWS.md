# Reviews

## 2027-01-09, at 637f339

### Bug: turns run far over their time on a crowded server

**Input.** Run the built server with `--turn-seconds 5`. Ann and Bob join a town and `invite` one easy
computer player, and two other people join a town with none. A visitor opens 9,000 connections. On
each they join a town of their own, say `invite hard` five times, `start` and `levy 1 3 7`, and then
send `pay` without pause, reading all the replies. Once that's under way, both of the first towns
`start`, and their people stay silent.

**Right answer.** Each turn ends after about five seconds. Rule 7 in NOTES.md says that turns end on
time on a crowded server. README.md allows "about three seconds over" with some 10,000 such visitors,
in towns with computer players, and says that other towns have a clock of their own.

**What it did.** Ann's first four turns lasted 20, 29, 35 and 37 seconds. These are the longest turns
of each run, on four cores, with the load on the same machine:

| The visitor's connections | Turn | Ann's town | The town with no computer player |
|-|-|-|-|
| 9,000 asking `pay` | 5 s | 37 s | 7 s |
| 9,000 asking `pay` | 300 s, the default | 326 s | 302 s |
| 9,000 playing flat out (`levy 1 3 7`, six `done`s, `start`, and again) | 5 s | 53 s | 14 s |
| 4,000 asking `pay` | 5 s | 11 s | 6 s |

In the runs with 9,000, a newcomer also waited 20 to 47 seconds to connect and join. With 2,000, no
turn lasted over 6.3 seconds.

### For the owner to decide

Each of these follows README.md or NOTES.md, and each was seen to hurt a player.

- **`pay` can be far from the year's pay.** Against five hard players it showed 50%: 221, and the
  accounts then gave "only 40%: 84", with no job by the asker. The answer doesn't say that it leaves
  out the neighbors' jobs. This is the open question in NOTES.md.
- **A stranger can wipe out a result.** Ann finished a game and was cut off. Eve joined the empty
  town, and played a game against a computer player in 2 ms. Within her ten minutes, Ann's `rejoin`
  then got "No seat has that key."
- **A key can show an earlier game's result, with nothing to say so.** Ann finished one game, started
  another, and was cut off for two minutes. Her `rejoin` gave the first game's scores and "wren
  wins!", which read as the result of the game that she had just left.
- **A stranger can push a slow reader out of town.** Between games, Eve repeated `invite` and
  `dismiss wren`. Ann, who was reading 100 KB a second, lost her seat after one second, with "You fell
  too far behind." Eve can also `start` before Ann's friends arrive, which shuts them out.
- **A repeated `done` gives up a year** if the next assessor is a computer player, since it levies at
  once. `done` twice in 1696 also ended 1697, with no work.
- **A full server can lose a game at once.** After a visitor had left 10,200 games, a new game whose
  player was cut off was lost to the visitor's next town. An older game survived.

### What else was tried, and held

- 810 games of two to six players, with rematches and both levels of computer player, against a
  separate model that reads only the printed plans and cards. It agreed on about 82,000 answers to
  `pay`, with every share from 0% to 50%, and on `try`'s last two lines, each year's totals, the
  scores and the winners. In 150 sampled years, no three jobs beat a hard player's.
- Odd lines: 256 and 257 bytes, CRLF, tabs, NUL, bad UTF-8, huge and repeated card numbers, merges
  around a corner, half a line while news arrives, and a half-closed connection.
- In real time: two minutes' absence, a deserted last year, a result just before and after its ten
  minutes, ten minutes of silence partway through a line, and an old key after a restart.
- Forty clients joining, leaving, taking each other's seats by key and sending 670,000 random commands,
  with one-second turns. Nothing panicked, and nobody was dropped without a goodbye.
