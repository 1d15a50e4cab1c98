# The Window Tax

A game for two to six players, over plain TCP. You take turns writing the tax on windows, and then
everyone secretly remodels to keep the most daylight for the least money. Computer players can fill
the other seats, so one person is enough.

    stet build
    tmp/main --listen 127.0.0.1:1696

Each player connects with any line-by-line client, such as `nc 127.0.0.1 1696`. A turn lasts up to
five minutes, which `--turn-seconds N` changes. Games and results are kept only in memory, and end
with the server.

Anyone who knows a town's name can join it, and start its game. There's no host or password, so to
play among friends, choose a name that's hard to guess.

The server holds 10,000 towns. When it's full, a new town displaces the newest one that has nobody
connected, or is refused if there's none. So a visitor who keeps starting and leaving games
displaces their own. That can't protect every game. If all your players are cut off from a full
server, your game or result is safe only while some newer town has nobody connected. It can be lost
if your town was founded after the visitor's, or if they stay connected in all of theirs.

## Playing

| Type | To |
|-|-|
| `join ann`, `join ann bath` | Move to london, or to a town that you name. Each town has its own game |
| `invite`, `invite hard`, `dismiss wren` | Between games, add an easy or a hard computer player, or remove one |
| `start` | Start a game with everyone in town |
| `try 1 3 7`, `levy 1 3 7` | As assessor, see what those cards would raise and pay you, or make them law |
| `brick n1`, `open n1`, `merge n1 n2` | Remodel. Each takes several bays, and shows your new daylight and tax |
| `undo`, `done` | Take back a job, or finish for the year |
| `look`, `house`, `bill`, `scores` | See where things stand. `house bob` and `bill bob` show a neighbor's |
| `pay` | Once the tax is levied, see what the assessor stands to be paid |
| `rejoin TOWN KEY` | Take your seat back, with the key that `join` gave you |
| `rules`, `help`, `quit` | Read the rules or the commands, or leave |

            n1     n2       n3     n4       n5     n6
       ####oooo############oooo###oooo####################
    w1 oo               |. . . . . . . .|. . . . . . . .oo e1
       ##   pantry 9     .  nursery 6  .|. workshop 6  .##
    w2 ##               |. . . . . . . .|. . . . . . . .oo e2
       ##------   ------+---------------+------   ------##
    w3 ##               |...............|...............## e3
       ##   library 8    ... hall 3 ....x.. parlor 3 ...##
    w4 oo               |...............|...............## e4
       ##------   ------+------xxx------+---------------##
    w5 ##. . . . . . . .|               |               oo e5
       ##. . dairy 6 . .|   kitchen 9      bedroom 10   ##
    w6 ##. . . . . . . .|               |               oo e6
       ####oooo############oooo###################oooo####
            s1     s2       s3     s4       s5     s6
    # brick   o window   x shut door   gap: open door   number: daylight

- **Daylight.** An opening lets in 4 in the south wall, 3 in the east or west, and 2 in the north.
  A room gets the light of its own openings, and that of each other room's, halved and rounded down
  at each open door on the way, up to 10 in all. Houses differ, but each starts with 60.
- **The tax.** The assessor plays one counting card, which says which openings are one window, and
  one or more each of brackets and exemptions. A window is exempt if one card covers all of it. The
  rest are taxed, each at the highest rate of the brackets that their number reaches.
- **Remodeling.** You get five jobs a year. Bricking up costs 1 shilling, merging two openings 2,
  and opening a bay 3. Merging changes the count, and not the light. If your time runs out, your
  first `done` in the next ten seconds is refused, so that it doesn't give up the next year.
- **The assessor's pay** is 50% of the town's tax, less 2 points for each point that the houses'
  average daylight is below 60. From the levy until the year ends, `pay` shows anyone the town's
  tax, its average daylight and that pay. It counts your own jobs so far. Your neighbors' are secret,
  so it takes their houses as they were when the year began, and the year's accounts can differ.
  `try` ends with the same figures for the cards tried, if nobody remodeled.
- **Your score** is each year's daylight, less what you spend, plus your pay. A game lasts five to
  eight years, so that everyone is the assessor equally often.
- **After a game,** its players can still use `scores`, `bill` and `house` until the next `start`.
  If you've lost your seat, `rejoin` gives you the final scores and the winner for ten minutes.

## Computer players

Between games, anyone in town can say `invite easy` or `invite hard`, and `invite` alone means easy.
`dismiss NAME` sends one away. They count toward the two to six, and are dealt, taxed, paid and
scored as people are. A person who joins a town of six takes the place of the one invited last.

| Level | As assessor | When remodeling |
|-|-|-|
| easy | Levies cards 1, 3 and 7 | Orders the one job that raises its net most, until none does or it has five |
| hard | Levies the cards that would be worth most if nobody remodeled: its pay, less its own tax, plus the average of the others' tax | Orders the best three jobs or fewer, and then goes on as an easy player would |

Net is the year's daylight, less tax and builder. Computer players move at once, stay for the next
game, and leave with the last person. A game that every person has left ends after two minutes.

A year with five hard players takes the server about half a millisecond. If some 10,000 connected
visitors all play such games with five-second turns, it falls behind, and turns can run about three
seconds over in towns that have computer players. Other towns have a clock of their own.

## What's proved

Each proof is about calls that return. Only the working out of a year's accounts is proved never to
panic or loop forever. A tick is the server's look at a town's clock, once a second. If a command or
a tick does panic, its changes are dropped, so a tick that kept panicking would stall its one town.

| Proved | Where the proof stops |
|-|-|
| Only the assessor levies, and the tax has just the cards of the hand whose numbers they gave | Reading the numbers from the line, printing the hand, and accepting a valid choice are tested |
| A bill lists each opening exactly once. Its windows, exemptions, rate and total follow the cards | The words on a card, the printed bill, and which room and wall a bay is in are tested |
| When a year ends, every player is charged their builder's cost and the bill that the one levied tax gives their remodeled house, and is credited that house's daylight. Being the assessor changes only the pay. Nothing else changes a house, a total or the levied tax | The price of each job, whose turn it is to assess, and adding the totals into a score are tested |
| Your draft is your jobs carried out on your own house. Each was possible, and bricking up splits no other window | Reading the jobs from the line, and accepting a valid order, are tested |
| A room with no open path to a window gets no daylight, and bricking up an opening never brightens any room | How much light a room does get, and adding up a house's rooms, are tested |
| The assessor gets the share that's given above: at most half of the tax, and never more of the same tax from a darker town | The printed pay is tested |
| The figures for `pay` add up the bills and daylight of your remodeled house, and of the others as the year began. For `pay` and `try`, the assessor's pay follows from the town's tax and average daylight by the same rule as at the year's end | Putting the figures and the share into words, the refusals, and which houses and cards `try` adds up are tested |
| Whatever you've ordered, the game gives another player the same answer or refusal to each question. A town addresses its reply to your question, order or undo to you alone, and they change nothing that others can see. A question changes nothing in the game at all | That the town asks on behalf of the right player, what it announces to everyone, and delivery to the right connection are tested |
| While you're remodeling, no other person's or computer's move changes your draft or ends your turn. Leaving and rejoining don't change the game, and `rejoin` takes only a seat whose key was given | That a key is random and told only to its owner is tested |
| No move, departure or return puts off a turn's deadline, and each turn starts with its full time. A tick before the deadline leaves a connected player their turn, and one after it ends the turn. No turn is played twice, and a game has at most two for each year | That the server ticks each town on time, and that a tick returns, are tested. So are the reminder and the two minutes' absence |
| A tick that ends your remodeling notes the time, if the game goes on. Within ten seconds of the note, `done` is answered to you alone, and changes nothing but to clear it. Otherwise `done` finishes your year, if you're remodeling | That the note lasts until then, that nobody else gets one, and that the town says `done` for the right player are tested |
| Only the end of a game changes a town's result, which is then a finished game with the names and keys of the town's seats. A game with anyone connected can't end without one | That its figures are the ones that its players were told, and how long the town is kept, are tested |
| A town gives its result's scores for a key just when that's one of the result's own, has no seat, and comes within ten minutes. Between games, a question is answered only for a seat whose key is in the result, and as that player | That those players do get an answer, its words, and delivery to the right connection are tested |
| A computer player chooses the same moves whatever another player has ordered or undone. Its moves are under the proofs above about levying, drafts and bills, which hold for any seat | That the town plays just the moves that it chose, that the game accepts them, and that they're as good as its level says are tested |
| After any command or tick, a game isn't waiting for a computer player. Their moves never use up a person's turn, or change the hand or draft that they're working on | That their thinking ends, and how long it takes, are tested |
| Once every person has been away for two minutes, the next tick ends the game. Between games, a town with no person connected has no seats. A computer player's seat has no key, and neither `join` nor `dismiss` removes a person | That the server then closes or displaces the town, and which computer player arrives or leaves, are tested |

## How the rest is tested

- **Printed words and numbers.** Games of two to six players, in which every card comes up, are
  checked against a plain version that reads only the cards' words and the drawn plans. It works out
  each forecast, answer to `pay`, bill, summary and score.
- **Secrecy.** The same game is played with a draft and without, and all that the others are sent
  until the year ends has to be the same: in one long session on the whole server, and in generated
  ones on its state. How long a reply takes isn't compared.
- **Stalling.** Turns end on time while a player rejoins, leaves, asks or orders again and again, and
  a game goes on without one who is silent, gone or not reading.
- **Results, late `done`s and a full server.** Players come, go, move and wait in generated orders,
  beside a plain record of what they did and heard. That says what each key and question should
  get, whether each `done` should count, and which town should be displaced. Displacement isn't
  proved.
- **Computer players.** Their moves are compared with trying every single job, every three jobs and
  every choice of cards, by the real accounts. They search with a quick estimate of daylight and tax,
  which is compared with those too. Invitations, arrivals and departures come in generated orders,
  beside a plain list of who should be in town.
- Dealing, turn order, joining and rejoining, including players who act at once.
- **The built server.** Fifty six-player games are played at once. Turns end on time in forty towns,
  on a server that's full of abandoned games, while 400 connections never stop asking and fifty
  visitors keep founding towns. A game that's cut off outlasts 10,500 that are started and left.
  People can join, and their turns end within two seconds of the deadline, while 200 visitors play
  flat out against five hard players each, and while up to 10,000 such games are started and left.

## The code

In src/, the rules are `house`, `daylight`, `counting`, `tax`, `pay`, `deal`, `draft`, `year_end`
and `game`. The words are `command`, `help`, `drawing`, `report` and `briefing`. `town` seats the
players and times their turns, `outcome` is a finished game's result, `state` holds the towns and
outboxes, and `talk` runs a connection. `computer` gives a computer player's moves, which `assessor`
and `remodeler` search for with `estimate`.

Each module's tests are beside it. `audit.tests` and `by_hand.tests` check what's printed, and
`samples.tests` and `wire.tests` are helpers. The scripts in test/ run the built server.
