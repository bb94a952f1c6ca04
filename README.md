# The Bag of All Bags

A card game for two to four players, where bags collect things by written labels. A label about other bags can fill yours, or tangle a rival's in paradox. This is its server, written in Stet.

## Running it

    stet build
    tmp/main --listen 127.0.0.1:7000

Each player connects with any line-by-line client, such as `nc 127.0.0.1 7000`, and types `join NAME`. Then anyone types `start`. Games are kept in memory, and there are no passwords or encryption.

| Type | To |
|-|-|
| `join NAME [ROOM]` | take a seat. Those who name the same room, or none, play together |
| `start` | deal a game to everyone in the room |
| `look`, `hand` | see the bags and scores, or your cards |
| `play 2 A` | put your second card on your bag A |
| `play 4 B D` | put your fourth card on B, with a rival's bag D in its blank |
| `try 4 B D` | see what that would do, in private and at any time |
| `why red-key in A` | ask for the reasoning about any trinket or bag |
| `pass` | end your turn, and trade your hand for a new one |
| `skip` | pass for a player who has taken over three minutes |
| `rules`, `help`, `leave`, `quit` | |

## The game

There are nine trinkets: a key, a coin and a bell in each of red, green and blue. You own three bags, one of each color, and hold five cards. Bags are things too, so a bag can hold bags, even itself, and one thing can be in many bags.

On your turn, put a card on one of your bags as its new label, and draw another. Fill each blank with a **rival's** bag. A bag with no label is empty. The deck has 48 cards:

| Card | Copies | Card | Copies |
|-|-|-|-|
| everything red (green, blue) | 2 each | every bag that holds something red (green, blue) | 1 each |
| every key, and every bag that holds a key (coin, bell) | 1 each | every bag that holds nothing red (green, blue) | 1 each |
| everything in _ | 6 | every bag | 1 |
| everything not in _ | 3 | every empty bag | 3 |
| everything in _ or in _ | 3 | every bag that holds itself | 2 |
| everything in _ but not in _ | 4 | every bag that doesn't hold itself | 4 |
| everything in the bags that _ holds | 3 | every bag that doesn't hold _ | 4 |

After each label, the server works outward from plain facts. A thing is **in** a bag only if that follows without assuming itself, so two bags that just copy each other are empty. It's **unsettled** if it hangs on a circle with a "not" in it, which no plain fact decides. Otherwise it's **out**. With "every bag that doesn't hold itself" on A:

    why A in A
    Is A in A? That can't be settled.
      A takes "every bag that doesn't hold itself", so A is in A if A is not in
        A, and that's unsettled.
    That leads to a circle with a "not" in it, which no plain fact settles.

After each round, all your bags score: **+1** for a sure trinket, **+2** for a sure bag, and **-1** for anything unsettled. Then the lead moves on by a seat. The best total after six rounds wins, or after eight with four players.

So "everything not in D" makes A worth 21 while D is empty, until D's owner labels it "everything in A", and both drop to -15.

## What's proved, and what's tested

The labels are turned into rules, and a solver settles the rules. These are proved for every input, for calls that return:

- The solver ends, and justifies every verdict. An "in" rests only on earlier steps, so it never assumes itself. An "out" has every way in closed, or could only get in by assuming itself. An "unsettled" has a way still open, and none that's complete.
- Any two justified sets of verdicts for the same rules agree, so the order of examination can't matter.
- A bag of all bags that don't hold themselves is always unsettled about itself, and a bag of all bags that do is never in itself.
- The game accepts a play exactly when it's that seat's turn, the bag is its own, and each blank names a rival's bag. A play changes that one label, to the card from the hand, and no other hand. A refused play or pass changes nothing.
- A score changes only when a round is scored, and then by the points above for that player's three bags, unless they've left.
- The facts that are picked to explain a yes or a no are true, and are grounds for it. For an unsettled thing, they're all that one open way in needs, and the need that's picked to follow is unsettled.

These are only tested:

- That the right things are listed as in play, and that the cards are turned into the right rules, apart from the two cases above. Hundreds of boards are compared with a separate, slow model, and with the same boards in another order.
- The order of turns, when rounds and games end, who wins, and that no card is lost.
- The wording of the board and the reasoning, and that following an unsettled thing's needs leads to a circle with a "not" in it. On hundreds of boards, every step of every answer is read back from its words, and checked against the board and the slow model.
- The server: that a connection acts for its own seat and sees only its own hand, and how it copes with players who act at once, drop out or stop reading. test/run.stet plays fifty games at once on the built program.

## The code

| In src/ | |
|-|-|
| logic.stet, justified.stet | the solver, and what it means for its answer to be right |
| things.stet, cards.stet, board.stet | trinkets and bags, the cards, and what each card means |
| game.stet | hands, turns and scores |
| view.stet, reasoning.stet, help.stet | what players read |
| command.stet, hall.stet, talk.stet, main.stet | what players type, the rooms, a connection, and the listener |
