# Notes

## Open questions about the spec
None.

## Rules that must always hold
1. Nothing is in a bag unless that follows from the labels without assuming itself. Nothing that the labels put in is called out or unsettled, and nothing that they keep out is called unsettled.
2. A bag of all bags that don't hold themselves is always unsettled about itself.
3. The order in which bags are examined never changes the result.
4. Sure contents score, unsettled ones cost points, and nothing else changes my score.
5. Everyone who is still here gets one turn in each round, and then it's scored. The best score among them wins.
6. Only I label my bags, on my turn, with a card from my hand, and the play does what `try` showed. A refused move changes nothing.
7. My hand is mine alone. Only my own play or pass changes it during a game, and no card is lost or made. Nothing that I'm sent, even in a refusal, depends on a rival's hand or on the deck, apart from the cards that are played and those that I draw. A bot's choice of move may depend on its own hand, which nobody is shown.
8. The reasoning agrees with the board and the score, and every step of it is true as it's written. When it says that a thing is in a bag if something is so, that's enough, by the bag's label, to put it there.
9. The history lists each turn of the game once, in the order taken, and all that it says is true. Asking for it changes nothing, and only I get the reply.
10. A hinted play is legal, no legal play beats it by that level's measure, and asking changes nothing. A hint depends on no other hand, and not on the deck.
11. A bot makes just the move that `hint` at its level would give me in its place, and is bound by every rule of the game that binds me. A game is never left waiting for one: bots finish all their moves before the room's next command is answered.
12. While I'm waiting for someone else to move, silence doesn't cost me my seat, and I then get a whole hour for my turn. An unfinished line, of any length, costs nothing that silence wouldn't: I still hear all my news, and the line is read whole whenever I finish it.
13. Within the load that README.md gives, bots finish their moves and I'm answered within two seconds, even if I've only just connected.
14. Once I've been welcomed, a full server never puts me out to make room for someone else.

## Other rules that a player would notice

### Typing
- Case doesn't matter in what's typed. A name or a room is up to 16 letters, digits or hyphens, and the room is `main` unless one is named.
- Each line is answered in order. A refusal is one line that begins with `!`, and never closes the connection.
- A line may have 256 bytes, and a longer one is refused when it ends.

### Rooms
- Nobody can join a room during its game, or take back a seat that they left.
- Seats go by the order of joining. For each later game in the room, those who stayed move up, newcomers sit after them, and whoever had the first seat goes last. A player who leaves and comes back is a newcomer. All of that goes for bots too.
- Bots and people share one set of names. `dismiss` of a word that couldn't be a name is refused as `join` would refuse it, and `bot easy` seats a hard bot named easy.
- `bot` is refused first for a game in progress, then for a full room, and then for a name that's taken.
- While a person remains in a room, its bots are players who are still here. Once its last person has gone, the room, its bots and its game are gone too.

### Games
- Two blanks may name the same bag.
- Leaving, quitting, a lost connection and being dropped for silence all forfeit. The player's bags keep their labels and can still be named, but stop scoring. The last player left wins at once, and that round isn't scored.
- Players who tie share the win.
- A shutdown or a restart ends every game with no winner, and nobody forfeits by it.
- A finished game can be looked at and asked about until the next one starts. `hint` then says that it's over, even to someone who wasn't dealt in.
- A traded hand in the history belongs to the seat, and not to a name. Someone who joins after the game is shown none, even if they played in it or take a player's name.

### Reasoning
- A step about an unsettled thing gives all that one way into the bag needs, and says which of that is sure and which is unsettled. A need that the label asks for twice counts as one. The steps after it follow its first unsettled need, which it names if there are several. Sure needs get no steps.
- An explanation stops after 20 steps, and any step can be asked about in turn.

### Connections
- Unless it's waiting for a rival's move, a client is dropped an hour after the latest of its last input, the start of its current turn, and the end of the last game that it played in. Part of a line counts as input. No other news restarts that hour, and nor does the end of a game that it left earlier.
- A client is disconnected once 64 KB is waiting to be sent to it, whoever caused that news.
- `hint`, `start`, `play`, `pass`, `skip`, `leave` and `dismiss` wait in one line for the whole server. Greetings and other commands don't wait in it.
- A client is busy from the fourth of those commands that it sends without a second's pause, or while over 256 bytes of its input are waiting. Busy clients take turns, and only one at a time is ahead of anyone else.
- The server admits at most one client for each 512 KB of its memory limit, and tells any more only that it's full, with no greeting.
