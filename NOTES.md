# Notes

## Open questions about the spec
None.

## Rules that must always hold
1. Nothing is in a bag unless that follows from the labels without assuming itself.
2. Nothing is called unsettled, or out, if the labels put it in, and nothing is called unsettled if they keep it out.
3. A bag of all bags that don't hold themselves is always unsettled about itself.
4. The order in which bags are examined never changes the result.
5. Sure contents score, unsettled ones cost points, and nothing else changes my score.
6. Only I label my bags, on my turn, with a card from my hand, which nobody else sees. A refused move changes nothing.
7. Every step of the reasoning that I'm given is true as it's written. When it says that a thing is in a bag if something is so, that's enough, by the bag's label, to put it there.
8. The reasoning agrees with the board and the score.
9. Nothing that I'm sent, by any command and even in a refusal, depends on a rival's hand or on the deck, apart from the cards that are played and those that I draw. A bot's choice of move may depend on its own hand, as a person's does, and nobody is shown that hand.
10. On my turn, a play does what `try` showed. Only my own play or pass changes my hand during a game, and no card is lost or made.
11. Everyone who is still here gets one turn in each round, and then it's scored. The best score among them wins.
12. While I'm waiting for someone else to move, neither silence nor an unfinished line costs me my seat, and I then get a whole hour for my turn.
13. A bot never cheats. It makes just the move that `hint` at its level would give me in its place, and that depends on no other hand and not on the deck.
14. A hinted play is legal, no legal play beats it by that level's measure, and asking changes nothing.
15. A bot is bound by every rule of the game that binds me, and a game is never left waiting for one. Bots finish all their moves before the room's next command is answered, and within two seconds under the load that README.md gives.
16. The history lists each turn of the game once, in the order taken, and all that it says is true.
17. Asking for the history changes nothing, and only I get the reply.
18. Within the load that README.md gives, I'm answered within two seconds, even if I've only just connected.
19. Once I've been welcomed, nobody else's arrival ends my connection.

## Other rules that a player would notice
- A thing that could only get in by assuming itself is out, and costs nothing, so a bag of "every bag that holds itself" doesn't hold itself.
- Each thing that a label asks for is judged by itself. So "everything in D but not in D" is unsettled about whatever D is, and isn't simply empty.
- A label is one card, and a new card replaces the old one.
- Case doesn't matter in what's typed. A name or a room is up to 16 letters, digits or hyphens, and the room is `main` unless one is named.
- A refusal is one line that begins with `!`, and never closes the connection. A line may have 256 bytes, and a longer one is refused when it ends.
- An unfinished line, of any length, costs nothing that silence wouldn't. Its client still hears all its news, and the line is read whole whenever it's finished.
- There's no limit on a client's pace: each line of a client that keeps reading is answered, in order.
- `hint`, `start`, `play`, `pass`, `skip`, `leave` and `dismiss` are slow commands, which wait in one line for the whole server. Greetings and other commands don't wait in it.
- A client is busy from its fourth slow command without a second's pause, or while over 256 bytes of its input are waiting. Busy clients take turns, and only one at a time is ahead of anyone else.
- Rooms have no passwords, so anyone who guesses a room's name can take its seats, start its game, or repeat `join` and `leave` until a member on a slow link is disconnected.
- Nobody can join a room during its game, and there's no way back to a seat that was left. Nor can a bot be seated or dismissed then.
- Bots and people share one set of names. `dismiss` of a word that couldn't be a name is refused as `join` would refuse it, and `bot easy` seats a hard bot named easy.
- `bot` is refused first for a game in progress, then for a full room, and then for a name that's taken.
- While a person remains in a room, its bots are players who are still here. Once its last person has gone, the room, its bots and its game are gone too.
- A hard bot plays a card that keeps its margin and raises its own total, rather than pass.
- After a game, `hint` says that it's over, even to someone who wasn't dealt in.
- Leaving, quitting and a dropped connection all forfeit. The player's bags keep their labels and can still be named, but stop scoring. The last player left wins at once, and that round isn't scored.
- A shutdown or a restart ends every game with no winner, and nobody forfeits by it.
- A skip ends the turn, and changes no hand, label or card of the deck.
- Players who tie share the win.
- Seats go by the order of joining. For each later game in the room, those who stayed move up, newcomers sit after them, and whoever had the first seat goes last. A player who leaves and comes back is a newcomer. All of that goes for bots too.
- A finished game can be looked at and asked about until the next one starts.
- The history shows a traded hand only to the seat that traded it, even after the game. It belongs to the seat and not to a name. Someone who joins after the game is shown none, even if they played in it or take a player's name.
- A covered label, or a hand that's traded in, goes under the deck in order. Counting cards is fair, since `rules` tells everyone so.
- Two blanks may name the same bag.
- A step about an unsettled thing gives all that one way into the bag needs, and says which of that is sure and which is unsettled. The steps after it follow its first unsettled need, which it names if there are several. Sure needs get no steps.
- In such a step, a need that the label asks for twice counts as one.
- An explanation stops after 20 steps, and any step can be asked about in turn.
- Unless it's waiting for a rival's move, a client is dropped an hour after the latest of its last input, the start of its current turn, and the end of the last game that it played in. Part of a line counts as input. No other news restarts that hour, and nor does the end of a game that it left earlier. A player who is dropped on their own turn forfeits.
- A client is disconnected once 64 KB is waiting to be sent to it.
- The server admits at most one client for each 512 KB of its memory limit, and tells any more only that it's full, with no greeting.
