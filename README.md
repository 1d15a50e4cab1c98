# The Window Tax

The Window Tax is a game for two to six players, who try to keep the most daylight in their houses
for the least money. Each year one of you is the assessor, and writes the tax on windows from a hand
of cards. Then everyone secretly bricks up, merges or opens windows, and gets a bill. The assessor is
paid a share of the tax, but that share shrinks if the tax drives the town into darkness.

This program is the game's server. You play by typing lines in any plain TCP client, such as `nc`.
Computer players can fill the other seats, so one person is enough.

## A first game

Build the server and start it:

    stet build
    tmp/main --listen 127.0.0.1:1696

Then connect from another terminal:

    nc 127.0.0.1 1696

Below, `>` marks what you type, without the `>`, and `[…]` marks lines that are left out. These
commands work in every game. But each game is dealt at random, so your key, the houses and the cards
will differ, and with them the tax, the computer player's jobs and the figures in the bills. Every
house starts with 60 daylight, and cards 1, 3 and 7 always make a legal tax.

Join a town, and invite a computer player:

    THE WINDOW TAX
    Keep the most daylight for the least money. `rules` and `help` say how.
    Type `join NAME`, or `join NAME TOWN` to meet your friends.
    > join ann
    If you're cut off during a game, come back with: rejoin london 6a2a16ab7873d3e8d4d616c20464ab11
    ann moves to london. In town: ann. Waiting for company.
    Or say `invite easy` or `invite hard` to add a computer player.
    > invite
    wren (easy) moves to london. In town: ann, wren (easy). Say `start` to play.

Start the game. You're shown your house from above, with six bays in each outer wall. You arrived
first, so you're the first assessor, and you're shown your cards too.

    > start
    Your house, with 60 daylight:
            n1     n2       n3     n4       n5     n6
       ###########oooo############################oooo####
    w1 oo. . . . . . . .|...............|...............## e1
       ##.  parlor 5 . . .. library 3 .. . workshop 3 ..##
    w2 ##. . . . . . . .|...............|...............## e2
       ##---------------+------xxx------+---------------##
    w3 oo               |:::::::::::::::|               oo e3
       ##   pantry 10   |::: hall 0 ::::x    dairy 9    ##
    w4 oo               |:::::::::::::::|               ## e4
       ##------   ------+---------------+------   ------##
    w5 ##               |               |               oo e5
       ##  bedroom 10      nursery 10      kitchen 10   ##
    w6 oo               |               |               oo e6
       ####oooo############oooo############oooo###########
            s1     s2       s3     s4       s5     s6
    # brick   o window   x shut door   gap: open door   number: daylight

    == 1696, year 1 of 6: you are the assessor ==
      1  counting   Merged openings are one window, but count again in each room.
      2  counting   Openings side by side are one window, merged or not.
      3  bracket    A house with 1 or more taxed windows pays 4 on each.
      4  bracket    A house with 6 or more taxed windows pays 4 on each.
      5  bracket    A house with 6 or more taxed windows pays 7 on each.
      6  bracket    A house with 8 or more taxed windows pays 5 on each.
      7  exemption  Windows of three or more openings are exempt.
      8  exemption  Windows wholly in the east wall are exempt.
      9  exemption  Windows wholly in the dairy are exempt.
    Play one counting card, one or more brackets and one or more exemptions.
    `try 1 3 7` shows what those cards would raise, and `levy 1 3 7` makes them law.
    This turn ends in 5:00.

See what three of the cards would raise, and then make them law:

    > try 1 3 7
      counting   Merged openings are one window, but count again in each room.
      bracket    A house with 1 or more taxed windows pays 4 on each.
      exemption  Windows of three or more openings are exempt.
    If nobody remodeled, that would raise:
      ann: 12 taxed windows at 4                                 48
      wren: 12 taxed windows at 4                                48
    The town would pay 96 in tax, and its houses average 60 daylight.
    As assessor, ann would get 50%: 48.
    > levy 1 3 7

    == 1696, year 1 of 6: ann's tax ==
    […]
    Ordered: no work (0 of 5 jobs).
    Daylight 60 - tax 48 (12 taxed windows at 4) - builder 0 = 12.
    Remodel with `brick n1`, `open n1`, `merge n1 n2` and `undo`. Then say `done`.
    This turn ends in 5:00.
    wren is done. Waiting for ann.

Now you can remodel. Which jobs are possible depends on your house. In this one, `merge e5 e6` would
cost 2 and save 4 in tax. For now, leave the house as it is. Wren has already finished, so your `done`
ends the year:

    > done

    == The bills for 1696 ==
        n2                 parlor                                 4
        n6                 workshop                               4
        e3                 dairy                                  4
        e5                 kitchen                                4
        e6                 kitchen                                4
        s1                 bedroom                                4
        s3                 nursery                                4
        s5                 kitchen                                4
        w1                 parlor                                 4
        w3                 pantry                                 4
        w4                 pantry                                 4
        w6                 bedroom                                4
      Tax: 12 taxed windows at 4                                 48
      Builder: 0 jobs                                             0
      Daylight                                                   60
      Daylight less spending                                     12

    ann: no work.
      Daylight 60 - tax 48 (12 taxed windows at 4) - builder 0 = 12.
    wren: merge n5+n6, merge s3+s4, merge w5+w6.
      Daylight 60 - tax 36 (9 taxed windows at 4) - builder 6 = 18.
    The town paid 84 in tax, and its houses average 60 daylight.
    As assessor, ann gets 50%: 42.

                    daylight   spent  earned   score
      ann                 60      48      42      54
      wren                60      42       0      18

    == 1697, year 2 of 6: wren is writing the tax ==
    […]

Wren levies the next tax at once, and the game goes on for five more years.

## Commands

| Type | To |
|-|-|
| `join ann`, `join ann bath` | Move to london, or to a town that you name. Each town has its own game |
| `invite`, `invite hard`, `dismiss wren` | Between games, add an easy or a hard computer player, or remove one |
| `start` | Start a game with everyone in town |
| `try 1 3 7`, `levy 1 3 7` | As assessor, see what those cards would raise and pay you, or make them law |
| `brick n1`, `open n1`, `merge n1 n2` | Remodel. Each takes several bays, and shows your new daylight and tax |
| `undo`, `done` | Take back a job, or finish for the year |
| `look`, `house`, `bill`, `scores` | See where things stand. `house bob` and `bill bob` show a neighbor's |
| `pay` | Once the tax is levied, see what the assessor stands to be paid |
| `rejoin TOWN KEY` | Take your seat back, with the key that `join` gave you |
| `rules`, `help`, `quit` | Read the rules or the commands, or leave |

Anyone who knows a town's name can join it between games, and start its game. There's no host or
password, so to play among friends, choose a name that's hard to guess.

## The rules

- **Years.** Players are the assessor in the order that they arrived. A game lasts five to eight
  years, so that everyone is the assessor equally often.
- **Daylight.** An opening lets in 4 in the south wall, 3 in the east or west, and 2 in the north.
  A room gets the light of its own openings, and that of each other room's, halved and rounded down
  at each open door on the way, up to 10 in all.
- **The tax.** The assessor plays one counting card, which says which openings are one window, and
  one or more each of brackets and exemptions. A window is exempt if one card covers all of it. The
  rest are taxed, each at the highest rate of the brackets that their number reaches.
- **Remodeling.** You get five jobs a year. Bricking up costs 1 shilling, merging two openings 2,
  and opening a bay 3. Merging changes the count, and not the light.
- **The assessor's pay** is 50% of the town's tax, less 2 points for each point that the houses'
  average daylight is below 60. From the levy until the year ends, `pay` shows any player the town's
  tax, its average daylight and that pay. It counts your own jobs so far. Your neighbors' are secret,
  so it takes their houses as they were when the year began, and the year's accounts can differ.
  Its last line warns you of that. `try` ends with the same figures for the cards tried, if nobody
  remodeled.
- **Your score** is each year's daylight, less the shillings that you spend, plus your pay. The
  highest score wins.
- **Time.** A year has two turns, one to levy the tax and one to remodel, and each normally lasts up
  to five minutes. An assessor whose time runs out levies cards 1, 3 and 7. If yours runs out while
  you're remodeling, your jobs so far are built. Your first `done` in the next ten seconds is then
  refused, so that it doesn't give up the next year.
- **If you leave or are cut off,** you keep your seat until the game ends, and go on paying tax. The
  `rejoin` line that you were given takes it back. After two minutes the game stops waiting for you,
  and a game that every person has left for that long ends.
- **After a game,** its players can still use `scores`, `bill` and `house` until the next `start`.
  If you've lost your seat, `rejoin` gives you the final scores and the winner for ten minutes.
  A later game in the same town replaces that result when it finishes, even within the ten minutes.
  If you played in a later one that was abandoned, a line before the scores says so.

## Computer players

Between games, anyone in town can say `invite easy` or `invite hard`, and `invite` alone means easy.
`dismiss NAME` sends one away. They count toward the two to six, and are dealt, taxed, paid and
scored as people are. A person who joins a town of six takes the place of the one invited last.

| Level | As assessor | When remodeling |
|-|-|-|
| easy | Levies cards 1, 3 and 7 | Orders the one job that raises its net most, until none does or it has five |
| hard | Levies the cards that would be worth most if nobody remodeled: its pay, less its own tax, plus the average of the others' tax | Orders the best three jobs or fewer, and then goes on as an easy player would |

Net is the year's daylight, less what's paid in tax and to the builder. Computer players move at once,
and never stand in for a person. They stay for the next game, and leave when there's no game and no
person in town.

## Running a server

`--listen` gives the address that players connect to, and `--turn-seconds N` changes the length of a
turn, which can be 1 to 86,400 seconds. Games and results are kept only in memory, and end with the
server.

### A full server

The server holds 10,000 towns. When it's full, a new town displaces the newest one that has nobody
connected, or is refused if there's none. So a visitor who keeps starting and leaving games
displaces their own. That can't protect every game. If all your players are cut off from a full
server, your game or result is safe only while some newer town has nobody connected. It can be lost
if your town was founded after the visitor's, or if they stay connected in all of theirs.

10,000 towns need 1,000 MB of memory, counting what's kept for connections. With less, the server is
full sooner: it holds ten towns for each MB. It also takes four connections for each MB, or about
half of `ulimit -Hn` if that's fewer, and turns any more away, even if they've come to `rejoin`.
Its memory is the container's or the machine's, unless you set it, as in `STET_MEMORY=256M`.

| Memory | Towns | Connections |
|-|-|-|
| 64 MB | 640 | 256 |
| 256 MB | 2,560 | 1,024 |
| 1,000 MB | 10,000 | 4,000 |
| 2,500 MB | 10,000 | 10,000 |

### A busy server

There's no limit on how fast anyone may type, or for each address. But when lines have to wait, the
server takes them by turns: one from the connection that has sent fewest since it last paused for a
second, and then the one that has waited longest. So a person's line goes ahead of a flood, and no
line is refused or waits forever. You're still sent your town's news while yours waits.

Ending a turn doesn't wait in that queue. A year with five hard players takes the server about half a
millisecond, so 9,000 such games with five-second turns use most of one core. Even then, turns ran at
most about a second over in every town that we timed. On a slower machine, or with shorter turns,
those games fall behind, and so does any other with as many hard players. The rest aren't held up,
since there's a clock for each number of hard players.

## What's proved

The proofs are about one town and its game. These gaps apply to all of them:

- **What goes in and out is only tested.** That covers reading your line, passing it to the game as
  your move or question, accepting a valid move, putting cards and figures into words, and sending
  them to the right connection.
- **Keeping a town is only tested.** When the server closes or displaces one, its game and its result
  go with it.
- **Being on time is only tested.** The server aims to look at each town's clock once a second, which
  is called a tick. The proofs say what a tick does, and not when it comes. On a crowded server it
  can come late.
- **A command or a tick could crash, or never finish.** Only working out a year's accounts is proved
  to do neither. A crash drops that call's changes, so a tick that kept crashing would stall its town.

Within those limits, here is what's proved of each rule, and what about it is only tested.

### The tax and the accounts

- **Levying.** A tax is levied only from the assessor's seat, and has just the cards that were chosen
  from their hand.
  - Only tested: an assessor whose time runs out is taken to choose cards 1, 3 and 7.
- **Bills.** A bill lists each opening exactly once. Its windows, exemptions, rate and total follow
  the cards.
  - Only tested: each bay is taken to be in the right room and the right wall.
- **Jobs.** Your remodeled house is your own house with your jobs carried out. Each job was possible,
  and bricking up an opening splits no window but its own.
- **Daylight.** A room with no open path to a window gets no daylight, and bricking up an opening
  never brightens any room.
  - Only tested: a room gets the right amount of light, and a house's rooms are added up correctly.
- **The end of a year.** You pay for your jobs, pay the levied tax on your remodeled house, and gain
  its daylight. The same goes for the assessor, who also gets the pay. Nothing else changes a house,
  a player's totals or the levied tax.
  - Only tested: jobs cost the right amount, the right player is the assessor, and the totals are
    added into a score correctly.
- **The assessor's pay.** The assessor gets 50% of the tax, less 2 points for each point of average
  daylight below 60. That's at most half of the tax, and a darker town never pays a larger share.
- **Asking about the pay.** `pay` adds up the tax and the daylight of your house, and of the other
  houses as the year began. In `pay` and `try`, the assessor's pay follows from the tax and the
  daylight by the same rule as at the year's end.
  - Only tested: `pay` takes your house with your latest jobs, `try` adds up the right houses and
    cards, and each is refused when it should be.

### Secrets and seats

- **Secrecy.** Until the year ends, your jobs make no difference to the answer to another
  player's question. Your questions, orders and undos are answered to you alone, and change nothing
  that others can see. A question changes nothing in the game at all.
  - Only tested: announcements to the whole town give nothing away.
- **Other players' moves.** While you're remodeling, nobody else's move changes your jobs or ends your
  turn.
- **Keys.** Leaving or rejoining doesn't itself change the game, and `rejoin` takes only the seat
  whose key was given.
  - Only tested: a key is random, and is told only to its owner.

### Time

- **Deadlines.** Each turn starts with its full time, and nothing that a player does puts off its
  deadline. If you're connected, no tick ends your turn before the deadline, and the first tick after
  the deadline does end it. No turn is played twice, and a year has just two turns.
  - Only tested: the reminder comes when it should, and the game waits two minutes for one absent
    player.
- **A late `done`.** If a tick ends your remodeling and the game goes on, the town notes the time.
  Your first `done` within ten seconds of the noted time is refused, and changes nothing in the game.
  Any other `done` that you send while remodeling finishes your remodeling.
  - Only tested: the town keeps that note for the whole ten seconds, and makes one for nobody else.
- **A deserted game.** Once every person has been away for two minutes, the next tick ends the game.

### Results

- **Keeping a result.** A town's result changes only when a game ends. If anyone is connected then,
  the town is left with the result of a finished game, under the names and keys of those who were
  playing.
  - Only tested: the result is that of the game just played, and not of an earlier game between the
    same players, and its figures are the ones that those players were told.
- **Asking by key.** A key without a seat gets the result's scores just when it's one of that result's
  keys, and is given within ten minutes of that game's end. If a tick abandons a later game that the
  key was in, a line before the scores says so, until there's a new result. No other key gets that
  line.
- **Asking in town.** Between games, `scores`, `bill` and `house` answer only the result's own
  players, and answer each as the player that they were in that game.
  - Only tested: those players do get an answer to the three commands.

### Computer players

- **Their choices.** A computer player chooses the same moves whatever anyone else has ordered or
  undone that year. What's proved about levying, jobs and bills holds for it too.
  - Only tested: the town plays just the moves that a computer player chose, and those moves are as
    good as its level says.
- **Their turns.** After any command or tick, the game isn't waiting for a computer
  player. Its moves never use up a person's turn, or change that person's cards or jobs.
  - Only tested: its thinking is quick enough.
- **Their seats.** A computer player has no key, and neither `join` nor `dismiss`
  removes a person. Between games, computer players leave with the last person.
  - Only tested: the right computer player arrives or leaves.

## How the rest is tested

- **Printed words and numbers.** Games of two to six players, in which every card comes up, are
  checked against a plain version that reads only the cards' words and the drawn plans. It works out
  each forecast, answer to `pay`, bill, summary and score.
- **Secrecy.** The same game is played with a draft and without, and all that the others are sent
  until the year ends has to be the same: in one long session on the whole server, and in generated
  ones on its state. How long a reply takes isn't compared.
- **Stalling.** Turns end on time while a player rejoins, leaves, asks or orders again and again, and
  a game goes on without one who is silent, gone or not reading.
- **Results, late `done`s and a full server.** Players come, go, move and wait in generated orders,
  beside a plain record of what they did and heard. That says what each key and question should
  get, whether each `done` should count, and which town should be displaced. Displacement isn't
  proved.
- **Computer players.** Their moves are compared with trying every single job, every three jobs and
  every choice of cards, by the real accounts. They search with a quick estimate of daylight and tax,
  which is compared with those too. The moves of two hard players are checked in whole games as well.
  Invitations, arrivals and departures come in generated orders, beside a plain list of who should be
  in town.
- **Everyday play.** Tests cover dealing, turn order, joining and rejoining, including players who act
  at once. Others cover the longest line, the limits on a turn's length, and a port that's in use.
- **The built server.** Fifty six-player games are played at once. A player who hangs up without
  reading has ten lines run. Turns end on time in forty towns, on a server that's full of
  abandoned games, while 400 connections never stop asking and fifty visitors keep founding towns.
  A game that's cut off outlasts 10,500 that are started and left.
  People can join, and their turns end within two seconds of the deadline, while 200 visitors play
  flat out against five hard players each, and while up to 10,000 such games are started and left.
- **A busy server.** People join within ten seconds, and their turns end within three of the deadline,
  in towns with no computer player, an easy one, or up to four hard ones. Meanwhile 9,000 connections,
  each against five hard players, ask for `pay` without pause, and then flood it in six ways at once.
  The order of the queue is compared with a plain list.
- **Memory.** With 256 MB, players are answered, and can join and rejoin, while a visitor holds 950
  connections and abandons 12,000 towns. So they can with 32 MB, when it's full of the largest towns,
  and of connections that play flat out or in bursts, ask flat out, stop reading or fall behind.
  With 64 MB, the server takes 256 connections, and turns the next away until one of them leaves.

## The code

| In src/ | What it does |
|-|-|
| `house`, `daylight`, `counting`, `tax`, `pay`, `deal`, `draft`, `year_end`, `game` | These are the rules of a game. |
| `command`, `refusal`, `help`, `drawing`, `report`, `briefing` | These read what players type, and write what they're sent. |
| `computer`, `assessor`, `remodeler`, `estimate` | `computer` gives a computer player's moves, which the next two search for with `estimate`. |
| `town`, `outcome` | A town is one group of players, and an outcome is its last finished game's result. |
| town/`seating`, `turns`, `deadlines`, `results`, `mail` | These are the parts of `town`, one for each of its jobs. |
| town/`terms`, `proofs` | These never run. They have the terms of the town's claims, and the lemmas that prove them. |
| `state`, `outbox`, `budget`, `clocks` | `state` holds the towns and each client's outbox. `budget` says how many fit in memory, and `clocks` ticks the towns. |
| `main`, `talk`, `usher`, `streak`, `wakeup` | `main` listens, `talk` runs a connection, and `usher` says whose line is run next. `streak` counts a connection's lines, and `wakeup` wakes it. |

`stet prove` proves the claims, and `stet test --thorough --scripts` runs all of the tests.

| Tests | What they do |
|-|-|
| src/NAME.tests, src/town/NAME.tests | A module's own tests are beside it. `town.tests` has the model of a late `done`. |
| src/scenes/ | These run the whole server on a simulated network and clock, with a file for each subject. They start it with `main.tests`, and talk to it with `wire.tests`. |
| src/models/ | These take generated steps through `test_server.tests`, and check secrecy, results, seating and displacement. The models of results and seating share `roster.tests`. |
| `audit.tests`, `by_hand.tests` | These work out every printed figure as a player would. |
| `samples.tests`, `replies.tests`, `rollback.tests` | These give other tests their houses, their expected replies, and a way to drop a refused change. |
| test/ | These scripts run the built server, through `harness.stet`. Each is named for the rule that it guards. |
