# Reviews

## 2027-01-09, at 637f339

### Bug: turns run far over their time on a crowded server

**Input.** Run the built server with `--turn-seconds 5`. Ann and Bob join a town and `invite` one easy
computer player, and two other people join a town with none. A visitor opens 9,000 connections. On
each they join a town of their own, say `invite hard` five times, `start` and `levy 1 3 7`, and then
send `pay` without pause, reading all the replies. Once that's under way, both of the first towns
`start`, and their people stay silent.

**Right answer.** Each turn ends after about five seconds. Rule 7 in NOTES.md says that turns end on
time on a crowded server. README.md allows "about three seconds over" with some 10,000 such visitors,
in towns with computer players, and says that other towns have a clock of their own.

**What it did.** Ann's first four turns lasted 20, 29, 35 and 37 seconds. These are the longest turns
of each run, on four cores, with the load on the same machine:

| The visitor's connections | Turn | Ann's town | The town with no computer player |
|-|-|-|-|
| 9,000 asking `pay` | 5 s | 37 s | 7 s |
| 9,000 asking `pay` | 300 s, the default | 326 s | 302 s |
| 9,000 playing flat out (`levy 1 3 7`, six `done`s, `start`, and again) | 5 s | 53 s | 14 s |
| 4,000 asking `pay` | 5 s | 11 s | 6 s |

In the runs with 9,000, a newcomer also waited 20 to 47 seconds to connect and join. With 2,000, no
turn lasted over 6.3 seconds.

### For the owner to decide

Each of these follows README.md or NOTES.md, and each was seen to hurt a player.

- **`pay` can be far from the year's pay.** Against five hard players it showed 50%: 221, and the
  accounts then gave "only 40%: 84", with no job by the asker. The answer doesn't say that it leaves
  out the neighbors' jobs. This is the open question in NOTES.md.
- **A stranger can wipe out a result.** Ann finished a game and was cut off. Eve joined the empty
  town, and played a game against a computer player in 2 ms. Within her ten minutes, Ann's `rejoin`
  then got "No seat has that key."
- **A key can show an earlier game's result, with nothing to say so.** Ann finished one game, started
  another, and was cut off for two minutes. Her `rejoin` gave the first game's scores and "wren
  wins!", which read as the result of the game that she had just left.
- **A stranger can push a slow reader out of town.** Between games, Eve repeated `invite` and
  `dismiss wren`. Ann, who was reading 100 KB a second, lost her seat after one second, with "You fell
  too far behind." Eve can also `start` before Ann's friends arrive, which shuts them out.
- **A repeated `done` gives up a year** if the next assessor is a computer player, since it levies at
  once. `done` twice in 1696 also ended 1697, with no work.
- **A full server can lose a game at once.** After a visitor had left 10,200 games, a new game whose
  player was cut off was lost to the visitor's next town. An older game survived.

### What else was tried, and held

- 810 games of two to six players, with rematches and both levels of computer player, against a
  separate model that reads only the printed plans and cards. It agreed on about 82,000 answers to
  `pay`, with every share from 0% to 50%, and on `try`'s last two lines, each year's totals, the
  scores and the winners. In 150 sampled years, no three jobs beat a hard player's.
- Odd lines: 256 and 257 bytes, CRLF, tabs, NUL, bad UTF-8, huge and repeated card numbers, merges
  around a corner, half a line while news arrives, and a half-closed connection.
- In real time: two minutes' absence, a deserted last year, a result just before and after its ten
  minutes, ten minutes of silence partway through a line, and an old key after a restart.
- Forty clients joining, leaving, taking each other's seats by key and sending 670,000 random commands,
  with one-second turns. Nothing panicked, and nobody was dropped without a goodbye.

## 2027-01-09, second review, at d74c869

The code is the same as in the review above, so its bug is still open. This one looked at memory, a
full listener, long runs and pauses.

### Bug: with 256 MB of memory, one visitor cuts off every player

**Input.** Run the built server with `STET_MEMORY=256M`, which stands in for a small container.

1. Ann and Bob join london and `start`, and Ann says `levy 1 3 7`.
2. A visitor opens 950 connections, joins a town of their own on each, and leaves them idle.
3. On one more connection at a time, the visitor joins a new town, sends these lines, reads the
   replies and hangs up: `invite hard` five times, `start`, `levy 1 3 7`, `done` six times, `start`,
   `levy 1 3 7`, `done`, `pay`. They repeat that until a `join` is refused, at about 8,800 towns.
4. The visitor sends the same lines on each of the 950 connections. All this takes about 20 seconds.
5. Ann says `pay`.

**Right answer.** Ann gets her two lines, and nobody in london notices the visitor. NOTES.md lists why
a connection is closed, and Ann and Bob did none of those things. README.md says that on a full server
"a visitor who keeps starting and leaving games displaces their own", and that a new town is refused
only if no town is vacant. Neither says that the server needs some amount of memory.

**What it did.**

- Ann's and Bob's connections were both reset, with no goodbye. In four runs with twenty such games,
  all forty players were cut off each time. The log had tasks stopped for memory, and a panic: "the
  shared state can't grow, because the process is near its memory limit".
- Ann's `rejoin`, tried every three seconds, was reset for 107 seconds, even if the visitor had gone.
  She then got her seat, with about 13 seconds of her two minutes to spare. In a run where she tried
  once, and then again after two minutes, the game was lost.
- In that run, a new town still got "! The server is full." nine minutes after the visitor had gone,
  with nobody connected. It was accepted at eleven minutes.
- Step 3 is enough to shut people out. After 9,216 abandoned towns, none was displaced, and for 93
  seconds Bob couldn't even join Ann in london, where she was waiting.

The players were cut off in seven of eight runs, and also with 128 MB and 480 connections. They weren't
with 256 MB and 500 connections, 384 MB and 1,450, or 512 MB and 1,950. With no limit set, 10,000 such
towns took 197 MB, and did no harm.

### For the owner to decide

- **"That year has already ended" can be untrue.** Ann rejoined just after the town had stopped waiting
  for her. Her `done` got that answer while Bob was still remodeling for the same year, with three
  minutes left, and her `brick n1` got "You've finished for this year." This follows NOTES.md.

### What else was tried, and held

- A full listener, at about 450 and 9,900 connections. No seated player was evicted, even partway
  through a line. A `rejoin` from the crowd's address was told that the server is full, which is the
  library's way, and one from another address got in.
- 150,000 visits, and 15,000 games on one connection, left the server at 3 MB. Once it had recovered
  from the bug above, none of 970 towns had a seat left behind.
- Twenty connections flooding blank lines, mistakes, `rules` or the longest lines delayed no turn.
- The server was paused for up to 150 seconds in a turn, and ended it as soon as it was resumed.
- In real time: typing a letter at a time after ten idle minutes, a `join` that straddles a stranger's
  tenth minute, half a line while news keeps coming, the reminder, and taking back a seat and its jobs
  from a connection that had stopped reading.
- First lines that resemble HTTP, or have telnet's negotiation, a byte order mark, a backspace or an
  escape. IPv6, and bad options.
- In 1,500 more positions, under every counting card, a hard player's search matched trying every
  three jobs by the real accounts.
