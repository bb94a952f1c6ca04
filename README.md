# The Bag of All Bags

This is the server for a card game for two to four players. You label your bags with phrase cards such as "everything red", and they collect whatever the labels describe. A label about other bags can fill yours, or tangle a rival's in paradox. The server works out what's in each bag, keeps the score, and explains its reasoning to anyone who asks. You can play with friends, or alone against the computer.

## Running it

The server is written in Stet. Build it and start it from this folder:

    stet build
    tmp/main --listen 127.0.0.1:7000

Each player then connects from another terminal, with any line-by-line client:

    nc 127.0.0.1 7000

Games are kept in memory, and there are no passwords or encryption. Anyone who guesses a room's name can take its seats, start its game or flood it with news, so choose a name that's hard to guess if strangers can reach the server.

## Your first game

This starts a game against a computer player, which is called a bot. Type each line that's marked with `>`, without the mark. You'll get just these replies, with your own cards in place of the dots.

    > join ann
    ann joined room main. Here now: ann.
    > bot rob
    rob (hard bot) joined room main. Here now: ann, rob.
    > start
    The game begins.

    ann: 0 points, +0 a round as things stand
      A (red)   no label
      B (green) no label
      C (blue)  no label
    rob: 0 points, +0 a round as things stand
      D (red)   no label
      E (green) no label
      F (blue)  no label
    Your cards, for your bags A, B, C:
      1. ...
      2. ...
      3. ...
      4. ...
      5. ...
    Round 1 of 6: it's ann's turn.
    > why red-key in A
    Is red-key in A? No.
      A has no label, so it holds nothing.

Now type `hint`. The reply names a move, such as `play 2 A`, and shows what it would do. Type that move, and rob will answer at once. After six turns like that, the server says who won, and `start` deals again.

To play with friends, have each of them connect and type `join` with their own name before anyone types `start`. These are all the commands:

| Type | To |
|-|-|
| `join NAME [ROOM]` | take a seat. Those who name the same room, or none, play together |
| `bot NAME [easy\|hard]` | seat a computer player between games. It's hard unless you say easy |
| `dismiss NAME` | remove a bot between games |
| `start` | deal a game to everyone in the room |
| `look`, `hand` | see the bags and scores, or your cards |
| `history` | list the game's turns so far, and the cards that you saw go under the deck |
| `play 2 A` | put your second card on your bag A |
| `play 4 B D` | put your fourth card on B, with a rival's bag D in its blank |
| `try 4 B D` | see what that would do, in private and at any time |
| `hint [easy\|hard]` | ask in private what a bot would do in your place, even out of turn |
| `why red-key in A` | ask for the reasoning about any trinket or bag |
| `pass` | end your turn, and trade your hand for a new one |
| `skip` | end the turn of a player who has taken over three minutes. They keep their hand |
| `rules`, `help` | read the rules, or the list of commands |
| `leave`, `quit` | give up your seat, or disconnect as well |

## The game

There are nine trinkets: a key, a coin and a bell in each of red, green and blue. You own three bags, one of each color, and hold five cards. Bags are things too, so a bag can hold bags, even itself, and one thing can be in many bags.

On your turn, put a card on one of your bags in place of any label that it had, and draw another. Fill each blank with a **rival's** bag. A bag with no label is empty. The deck has 48 cards:

| Card | Copies | Card | Copies |
|-|-|-|-|
| everything red (green, blue) | 2 each | every bag that holds something red (green, blue) | 1 each |
| every key, and every bag that holds a key (coin, bell) | 1 each | every bag that holds nothing red (green, blue) | 1 each |
| everything in _ | 6 | every bag | 1 |
| everything not in _ | 3 | every empty bag | 3 |
| everything in _ or in _ | 3 | every bag that holds itself | 2 |
| everything in _ but not in _ | 4 | every bag that doesn't hold itself | 4 |
| everything in the bags that _ holds | 3 | every bag that doesn't hold _ | 4 |

After each label, the server works outward from plain facts, and gives each thing one of three verdicts for each bag:

- A thing is **in** the bag only if that follows without assuming itself.
- It's **unsettled** if it hangs on a circle with a "not" in it, which no plain fact decides. A bag of "every bag that doesn't hold itself" is always unsettled about itself.
- Otherwise it's **out**. So two bags that just copy each other are empty, and a bag of "every bag that holds itself" doesn't hold itself.

Each part of a label is judged by itself, so "everything in D but not in D" is unsettled wherever D is, and isn't simply empty.

After each round, all your bags score **+1** for a sure trinket, **+2** for a sure bag, and **-1** for anything unsettled. Then the lead moves on by a seat. The best total after six rounds wins, or after eight with four players. In a game for two, a bag of everything that's not in a rival's empty bag is worth 21. But if the rival labels that bag to copy yours, both drop to -15.

A covered label or a traded hand goes under the deck in order, and it's fair to count cards. `history` helps with that. It works whenever `look` does, and recalls each label that a play covered, and each hand that you traded in. A rival's pass also puts five cards under the deck, but you aren't shown them, even after the game.

## How a bot chooses

A bot moves as soon as its turn comes. It weighs every legal play by the totals a round that `try` shows, and sees only the board and its own hand. A hint is chosen in the same way, from your hand.

- **Easy** wants the highest total for itself.
- **Hard** wants the widest margin: its total, less the highest total of any rival who is still here. Among equal margins it wants the highest total for itself.
- Ties go to the lowest card number, then to the earliest letter for its own bag, for the first blank, and for the second.
- It passes unless some play is strictly better, by its level's measure, than the board as it stands.

A choice usually takes about 2 ms, and the slowest hand that was measured took 85 ms.

## Load

All rooms share one core. The server is meant to finish the bots' moves within two seconds in up to fifty rooms, even if each sets three bots moving at the same instant. A slower machine may take longer. With fifty such rooms, the slowest turn took 1.3 seconds on one machine, and 2.5 on a slower one.

There's no limit on a client's pace, but one that asks for hints or plays without a pause waits behind the others. With up to fifty such connections, everyone else gets their greeting and each reply within two seconds, however recently they connected.

A full server turns newcomers away, and never puts out a client that it has greeted, whether or not that client has typed. An hour of silence frees a place, so silent connections can keep a server full for an hour.

## What's proved, and what's tested

The proofs cover every input, for calls that return. That the server never panics isn't proved. A panic ends one connection, and drops the change that it was making.

All the rules below share one gap. They're proved of the game itself, and of the functions that answer a command. The server's work around those is only tested:

- passing on just what was typed, such as a card's number or a hint's level, and changing nothing else on the way
- looking up the client's room, game and seat
- keeping the game as it is after a move
- delivering each message to the client that it's addressed to, and to nobody else

**What's in a bag** is proved, for every card, against a statement of what its label means (`takes` in src/meaning.stet):

- A thing is in a bag exactly when the label surely takes it, and out exactly when the label can't. Otherwise it's unsettled. Each part of a label is judged by itself, so "everything in D but not in D" is unsettled wherever D is.
- A thing that's in got there by earlier steps alone, so it never assumes itself. A thing that's out has no way in, or none but by assuming itself. An unsettled thing still has a possible way in that doesn't assume itself.
- A board has only one set of verdicts that can be justified like that, so the order of examination can't matter. The solver always ends.
- A bag of all bags that don't hold themselves is always unsettled about itself, and a bag of all bags that do is never in itself. A bag with no label is empty, and so are two that just copy each other.
- The facts that are picked to explain a yes or a no are true, and are enough by the label to decide it. For an unsettled thing, the explanation picks conditions that would together put it in the bag. None of them is false, and the one that it goes on to explain is unsettled.

These stop short of the words. That `takes` says what's printed on each card is for a reader to judge, and hundreds of boards are compared with a separate, slow model, and with the same boards in another order. Each card's words and number of copies are tested.

**The game** is proved to keep these rules:

- It accepts a play exactly when it's that seat's turn, the bag is its own, and each blank names a rival's bag. A play changes that one label, to the card from the hand. A refused play or pass changes nothing.
- On your turn, a play gives the board that trying it gave, or the same refusal.
- Only a play or a pass changes a hand, and never another player's. A skip changes no hand, label or card of the deck. Cards are drawn from the top of the deck, a covered label or a traded hand goes under it, and no card is lost or made.
- The turn goes to the next player who is still here, and the lead moves on by a seat each round. A round is scored exactly when nobody who is still here has yet to move in it, unless only one player is left.
- A score changes only when a round is scored, and then by the points above for that player's three bags, unless they've left. Each thing in play counts once for each bag.
- A game ends after six rounds, or eight with four players, or once one player is left, and at no other time. The winners are just those who are still here with the best score, and there's always one.

**A hand is private.** This much is proved:

- The board, scores, turn or refusal that comes of a try, a play, a pass, a skip or leaving depends on no card in the deck or in any hand, apart from the one that's tried or played (src/privacy.stet). A new game's board, scores and first turn don't depend on the shuffle.
- The server reads a hand only to show it, or to choose a move from it. A hand or a hint is addressed only to the client whose seat it was read from.
- A client plays, tries and passes only from its own seat, and only `skip` skips a turn.

It's only tested that a try's result or a refusal is addressed to nobody else, and that `leave` removes just the client who typed it. The server can call only the methods of `Game` that are covered above, since package.stet makes a call of any other a compile error. That the methods it allows are those in the proof is for a reader to check.

In src/hall.tests, six clients type at random. Each line is then repeated with different cards wherever one client can't see them, and that client has to be sent the same text, apart from the cards that it draws. The test does the same with commands that are generated from the `Command` type, so a new command is tested without being listed. A bot's move may depend on its hand, so where one moves, that check is made with a person in its place. The shuffle takes each swap from the system's unpredictable numbers, which is only tested.

Timing isn't private. A bot takes a few milliseconds longer if it holds cards with two blanks, and a rival could measure that.

**The history** is proved to keep these rules:

- A new game's is empty. Each play, pass or skip adds one turn at its end, for the player and the round that were up. Nothing else changes it, not even a refused move or leaving.
- A play is recorded with its bag, its label and the card that it covered, and a pass with the hand that was traded in, in order.
- It never goes back a round, or lists a player twice in one. Each bag's label is the one from the last play that it lists on that bag.
- You're given all of that, apart from the hands that others traded in. What a move adds to your history depends on no card in the deck or in any hand, apart from the one that's played or a hand that you trade in.
- It's read for your own seat and addressed only to you, and reading it changes no room or game.

Its wording is only tested. After every step of random games, with and without bots, each client's history is compared with notes that were taken from the words that its room heard, and from its own hands.

**Bots and hints** get their moves from one function, and this much is proved:

- A chosen play is legal, and strictly better by its level's measure than the board as it stands. No legal play beats the choice, whether that's a play or a pass.
- The choice depends on no other hand, and not on the deck.
- Working out a hint changes no room or game.
- A bot plays or passes just as that function chose for its seat and level, and through the same moves of `Game` as a person, so the rules above bind it.
- Once a command has been carried out, or a connection has ended, it's not a bot's turn in the room that the client was in.

The order of ties is only tested, against a slow model that tries all that a player could type and reads the totals from `try`'s words. So are the words of a hint, that it's for the level that you typed, finding which bot's turn it is, and that the bots' moves come to an end. In random games, each step is repeated with people in the bots' places who type each hint, and everyone has to hear the same text.

**Only tested:**

- The wording of the reasoning, and that following an unsettled thing's needs leads to a circle with a "not" in it. On hundreds of boards, every step of every answer is read back from its words, and checked against the board and the slow model.
- The wording of the board, a try and the scoring. Through games of random moves, they're read back and checked against each other and against the answers to `why`.
- The server: reading commands, rooms, seating and dismissing bots, the seats in each new game, when `skip` is allowed, that a refused line changes nothing, that a shutdown names no winner, when a client is dropped for silence and that a waiting player isn't, that an unfinished line costs nothing more than silence, that a full server puts nobody out, and how it copes with players who act at once, drop out or stop reading. On the built program, test/run.stet plays fifty games at once, then twenty with three bots each, whose moves have to come within two seconds, and test/crowd.stet fills the server with clients that have stopped reading.
- How long anyone waits. src/pace.tests checks who goes first among drawn crowds of busy clients, and test/run.stet times newcomers beside fifty connections that are busy in each of six ways. Its times are for the optimized build, so run it with `stet test --thorough --scripts`.

## The code

| In src/ | |
|-|-|
| logic.stet, justified.stet | the solver, and what it means for its answer to be right |
| things.stet, cards.stet | trinkets and bags, and the cards |
| board.stet, meaning.stet | the rules that labels are turned into, and what each label means |
| position.stet, turns.stet | what everyone may know of a game, and the rules for turns and scores |
| game.stet, privacy.stet | the hands, the deck, the moves and their history, and the proof that they give no card away |
| bot.stet | how a bot or a hint chooses a move |
| view.stet, reasoning.stet, help.stet | what players read |
| input.stet, command.stet | the lines that players type, and what they mean |
| hall.stet, talk.stet, main.stet | the rooms, a connection, and the listener |
| pace.stet | the line that slow commands wait in |
