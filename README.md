# The Bag of All Bags

This is the server for a card game for two to four players. You label your bags with phrase cards such as "everything red", and they collect whatever the labels describe. A label about other bags can fill yours, or tangle a rival's in paradox. The server works out what's in each bag, keeps the score, and explains its reasoning to anyone who asks. You can play with friends, or alone against the computer.

## Running it

The server is written in Stet. Build it and start it from this folder:

    stet build
    tmp/main --listen 127.0.0.1:7000

Each player then connects from another terminal, with any line-by-line client:

    nc 127.0.0.1 7000

Games are kept in memory, and there are no passwords or encryption. Anyone who guesses a room's name can take its seats, start its game or flood it with news, so choose a name that's hard to guess if strangers can reach the server.

## Your first game

This starts a game against a computer player, which is called a bot. Type each line that's marked with `>`, without the mark. You'll get just these replies, with your own cards in place of the dots.

    > join ann
    ann joined room main. Here now: ann.
    > bot rob
    rob (hard bot) joined room main. Here now: ann, rob.
    > start
    The game begins.

    ann: 0 points, +0 a round as things stand
      A (red)   no label
      B (green) no label
      C (blue)  no label
    rob: 0 points, +0 a round as things stand
      D (red)   no label
      E (green) no label
      F (blue)  no label
    Your cards, for your bags A, B, C:
      1. ...
      2. ...
      3. ...
      4. ...
      5. ...
    Round 1 of 6: it's ann's turn.
    > why red-key in A
    Is red-key in A? No.
      A has no label, so it holds nothing.

Now type `hint`. The reply names a move, such as `play 2 A`, and shows what it would do. Type that move, and rob will answer at once. After six turns like that, the server says who won, and `start` deals again.

To play with friends, have each of them connect and type `join` with their own name before anyone types `start`. These are all the commands:

| Type | To |
|-|-|
| `join NAME [ROOM]` | take a seat. Those who name the same room, or none, play together |
| `bot NAME [easy\|hard]` | seat a computer player between games. It's hard unless you say easy |
| `dismiss NAME` | remove a bot between games |
| `start` | deal a game to everyone in the room |
| `look`, `hand` | see the bags and scores, or your cards |
| `history` | list the game's turns so far, and the cards that you saw go under the deck |
| `play 2 A` | put your second card on your bag A |
| `play 4 B D` | put your fourth card on B, with a rival's bag D in its blank |
| `try 4 B D` | see what that would do, in private and at any time |
| `hint [easy\|hard]` | ask in private what a bot would do in your place, even out of turn |
| `why red-key in A` | ask for the reasoning about any trinket or bag |
| `pass` | end your turn, and trade your hand for a new one |
| `skip` | end the turn of a player who has taken over three minutes. They keep their hand |
| `rules`, `help` | read the rules, or the list of commands |
| `leave`, `quit` | give up your seat, or disconnect as well |

## The game

There are nine trinkets: a key, a coin and a bell in each of red, green and blue. You own three bags, one of each color, and hold five cards. Bags are things too, so a bag can hold bags, even itself, and one thing can be in many bags.

On your turn, put a card on one of your bags in place of any label that it had, and draw another. Fill each blank with a **rival's** bag. A bag with no label is empty. The deck has 48 cards:

| Card | Copies | Card | Copies |
|-|-|-|-|
| everything red (green, blue) | 2 each | every bag that holds something red (green, blue) | 1 each |
| every key, and every bag that holds a key (coin, bell) | 1 each | every bag that holds nothing red (green, blue) | 1 each |
| everything in _ | 6 | every bag | 1 |
| everything not in _ | 3 | every empty bag | 3 |
| everything in _ or in _ | 3 | every bag that holds itself | 2 |
| everything in _ but not in _ | 4 | every bag that doesn't hold itself | 4 |
| everything in the bags that _ holds | 3 | every bag that doesn't hold _ | 4 |

After each label, the server works outward from plain facts, and gives each thing one of three verdicts for each bag:

- A thing is **in** the bag only if that follows without assuming itself.
- It's **unsettled** if it hangs on a circle with a "not" in it, which no plain fact decides. A bag of "every bag that doesn't hold itself" is always unsettled about itself.
- Otherwise it's **out**. So two bags that just copy each other are empty, and a bag of "every bag that holds itself" doesn't hold itself.

Each part of a label is judged by itself, so "everything in D but not in D" is unsettled wherever D is, and isn't simply empty.

After each round, all your bags score **+1** for a sure trinket, **+2** for a sure bag, and **-1** for anything unsettled. Then the lead moves on by a seat. The best total after six rounds wins, or after eight with four players. In a game for two, a bag of everything that's not in a rival's empty bag is worth 21. But if the rival labels that bag to copy yours, both drop to -15.

A covered label or a traded hand goes under the deck in order, and it's fair to count cards. `history` helps with that. It works whenever `look` does, and recalls each label that a play covered, and each hand that you traded in. A rival's pass also puts five cards under the deck, but you aren't shown them, even after the game.

## How a bot chooses

A bot moves as soon as its turn comes. It weighs every legal play by the totals a round that `try` shows, and sees only the board and its own hand. A hint is chosen in the same way, from your hand.

- **Easy** wants the highest total for itself.
- **Hard** wants the widest margin: its total, less the highest total of any rival who is still here. Among equal margins it wants the highest total for itself.
- Ties go to the lowest card number, then to the earliest letter for its own bag, for the first blank, and for the second.
- It passes unless some play is strictly better, by its level's measure, than the board as it stands.

A choice usually takes about 2 ms, and the slowest hand that was measured took 85 ms.

## Load

All rooms share one core. The server is meant to finish the bots' moves within two seconds in up to fifty rooms, even if each sets three bots moving at the same instant. A slower machine may take longer. With fifty such rooms, the slowest turn took 1.3 seconds on one machine, and 2.5 on a slower one.

There's no limit on a client's pace, but one that asks for hints or plays without a pause waits behind the others. With up to fifty such connections, everyone else gets their greeting and each reply within two seconds, however recently they connected.

A full server turns newcomers away, and never puts out a client that it has greeted, whether or not that client has typed. An hour of silence frees a place, so silent connections can keep a server full for an hour.

## What's proved

`stet prove --thorough` proves these rules for every input, for calls that return. They're proved of the game itself, and of the functions that answer a command. The server's work around those is in the next section.

- **What's in a bag.** Every verdict follows the rules above, by a statement of what each card means (`takes` in src/meaning.stet). Nothing gets in by assuming itself, and a bag of all bags that don't hold themselves is always unsettled about itself. A board has only one justified set of verdicts, so the order of examination can't matter, and the solver always ends.
- **The reasoning.** The facts that are picked to explain a yes or a no are true, and are enough to decide it. The conditions that are picked for an unsettled thing would together put it in the bag, and none of them is false.
- **Moves.** A play is accepted exactly when it's your turn, the bag is yours and each blank names a rival's bag. It changes that one label, just as trying it showed. A refused play or pass changes nothing. A client plays, tries and passes only from its own seat, and only `skip` skips a turn.
- **Cards.** Only your own play or pass changes your hand. Cards are drawn from the top of the deck and go back under it, and none is lost or made.
- **Turns and scores.** Turns go round as described above, among those who are still here. A score changes only when a round is scored, by the points above. A game ends after its last round or once one player is left, and at no other time. The winners are those still here with the best score.
- **Privacy.** The board, scores, turn or refusal that comes of a try, a move or leaving depends on no hidden card, apart from the one that's tried or played. The server reads a hand only to show it or to choose a move from it, and addresses a hand or a hint only to that seat's client.
- **The history.** Each play, pass or skip adds one true entry, and nothing else changes it. You're given all of it but the hands that others traded in, so it gives no hidden card away. It's addressed only to you, and asking changes no game.
- **Bots and hints.** A chosen play is legal and improves the board by its level's measure, and no legal play beats the choice. The choice depends on no other hand and not on the deck, and a hint changes no game. A bot makes just that move, by the same rules as a person. Once a command has been carried out or a connection has ended, it's not a bot's turn in the room that the client was in.

## What's only tested

`stet test --thorough --scripts` runs all the tests. Keep `--thorough`, since the scripts' time limits are for the optimized build.

- **The server's work around the game.** That means reading commands and passing on just what was typed, finding the client's room, game and seat, keeping the game after a move, and delivering each message to nobody but its client. It also means that a try or a refusal is private, that a refused line changes nothing, and that `leave` removes just the client who typed it.
- **Rooms and connections.** Seating, the shuffle, when `skip` is allowed, silence, unfinished lines, shutdowns and a full server are tested, and so are players who act at once, drop out or stop reading.
- **All the wording.** The board, tries, scores, the reasoning and the history are read back from their words, and compared with each other or with slow models. So is the rule that an unsettled thing's reasoning leads to a circle with a "not" in it. Each card's words and number of copies are tested too.
- **Privacy from end to end.** Each step of random games is repeated with different hidden cards, and each client has to be sent the same text, apart from the cards that it draws.
- **The rest of what bots do.** The order of ties, a hint's level, finding which bot's turn it is, and that the bots' moves come to an end are all tested.
- **How long anyone waits.** The built server is timed with twenty rooms of bots, and with newcomers beside fifty busy connections. The times for fifty rooms were measured by hand.

Two things are left for a reader to check: that `takes` says what's printed on each card, and that the methods of `Game` which package.stet lets the server call are those in src/privacy.stet.

Two more aren't promised. The server isn't proved never to panic, though a panic ends just one connection and drops the change that it was making. And timing isn't private: a bot takes a few milliseconds longer if it holds cards with two blanks, which a rival could measure.

## The code

NOTES.md has the rules that must always hold, and the finer points of play. A file's tests are beside it, in a file that ends in .tests.

| In src/ | What it has |
|-|-|
| logic.stet, justified.stet | the solver, and what it means for its answer to be right |
| things.stet, cards.stet, shuffle.stet | trinkets and bags, the cards, and the shuffle |
| board.stet, meaning.stet | the rules that labels are turned into, and what each label means |
| position.stet, turns.stet | what everyone may know of a game, and the rules for turns and scores |
| game.stet, privacy.stet | the hands, the deck, the moves and their history, and the proof that they give no card away |
| bot.stet | how a bot or a hint chooses a move |
| view.stet, reasoning.stet, help.stet | what players read |
| input.stet, command.stet | the lines that players type, and what they mean |
| hall.stet | the state that all connections share, and where each command goes |
| hall/ | the hall's parts: a room, seating, moves, bots' turns, replies from a hand, questions, outboxes and silence |
| talk.stet, pace.stet, main.stet | a connection, the line that slow commands wait in, and the listener |
| scenes/, main.tests | tests of the whole server on a simulated network, by subject, and the helpers that they share |
| hall.tests | the random typists that drive the tests in hall/ |
| screen.tests, reader.tests, helpers.tests | tests that read the board and the reasoning back from their words, and boards and games for any test |

| In test/ | What it does with the built server |
|-|-|
| run.stet | plays whole games (games.stet), and then times newcomers (newcomers.stet) |
| crowd.stet | fills it with clients |
| edges.stet | half closes a connection, and checks the exit codes |
| harness.stet | starts it and talks to it, for the others |
