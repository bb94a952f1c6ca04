# Reviews

## 2027-01-09, of 070a949

**No bug found.** All of this was tried on the built server, over TCP.

- About 1,300 random games of two to four people, some of whom left, quit or dropped out, were compared with a separate model written from the cards' words. Each try's totals, each player's history after every turn, the final scores and winners, and 2,000 hints agreed with it. So did 1.5 million answers to `why`, read back step by step, down to the circle with a "not" in it.
- Odd input: capitals, tabs, CR LF, a byte at a time, bytes that aren't text, lines of 256 bytes, 257 bytes and 3 MB, an HTTP request, bags that aren't in the game, and a client that closes its sending side.
- A stranger who joins after a game, two `skip`s at once after three real minutes, 400 games in a row against three bots, a full server, a shutdown during a game, and a restart.
- Not tried: the rules about an hour's silence, which were only read, and a `quit` or a drop in the same instant as a move.

### For the owner to decide

README.md or NOTES.md names each of these gaps. Each was seen, and could hurt a player.

1. **A stranger's hints can stall other rooms.** There's no limit on a client's pace. Each of 20 connections began a game with three bots, and sent 5,000 `hint`s at once. A player in another room with three bots then sent `pass` and a second line together, and waited 12 seconds for the replies. It was 4 seconds with 5 such connections, 35 with 50, and over a minute with 100. Later pairs of lines took under 0.3 seconds, and lines sent one at a time under 0.1. Should a client's pace be limited?
2. **A dropped connection loses the game for good.** ann's connection closed in round 1, and bob won at once. She came back as a newcomer. A restart likewise ends every game. Should a seat be kept for a while?
3. **A stranger can take over a room.** `join eve`, `bot b` and `start` shut everyone else out of `main`, which is the room that newcomers get. In a room whose game had ended, a stranger dismissed its bot and started another game, which erased the history. Repeating `join` and `leave` for four seconds disconnected a member who wasn't reading, though not one who was.
4. **A bot's speed tells something of its hand.** In 300 games, the reply with a bot's move in round 2 typically took 0.6 ms if it held no card with two blanks, 2.4 ms with one, and 4.3 ms with two. No text gave a card away, and this was on the loopback address, where such times are easiest to tell apart.
5. **`history` leaves out the hands that rivals traded in,** which its ticket can be read to ask for. bob's pass showed him five cards, and showed ann just "bob passes." This is the open question in NOTES.md. Showing them would break rules 6 and 9, so today's answer looks like the safer one.
6. **A hundred rooms is just past what two seconds allow.** Twice in most games, three bots make six moves in a row. When 100 rooms reached such a turn together, the last waited 1.4 to 2.5 seconds, and with 50 rooms at most 1.3. README.md says "about a hundred", and the times depend on the machine.

## 2027-01-09, of 0cf0539

**No bug found.** This review looked where the one above didn't, also on the built server over TCP.

- **The hour's silence,** in 22 rooms over 66 real minutes: movers, waiting players, a host, bots, a late skip, a game's end, room news, blank, refused and overlong lines, and lines split across the hour. Each client stayed, or was dropped on the minute, as NOTES.md says.
- **Leaving in the same instant as a move.** In 4,000 games, some with bots, everyone sent moves at once, and about 6,000 players quit, left, closed, half-closed or reset as they did. Those who stayed all heard the same game. Its turns, rounds, winners and history followed the rules, and the room was gone afterwards.
- **Counting cards.** Through 1,500 games of four, 121,000 draws were just the cards that had gone under the deck, in order. Every deck had the same 48 cards, and the shuffle showed no bias by position.
- **The deepest boards.** A search found 60 boards of twelve labels that take many steps to settle, and each was played out. All 15,120 verdicts from `why` agreed with a separate model, as did the sure facts in their steps. 3,727 of the answers were cut at 20 steps, and each one's "There's more" question was answered. The slowest hint took 85 ms.
- **Size.** 14,936 clients at once, which filled the server, and 600 rooms of bots playing without a pause: nobody lost a seat, and the slowest turn took 3.5 seconds. Memory stayed under 6 MB through 1.2 million rooms and 180,000 reset connections, one after another.
- First lines that resemble HTTP, telnet's negotiation, IPv6, a port in use, SIGTERM and Ctrl-C as a hundred rooms move, a server paused for 15 seconds, and a player who stops reading.
- Not tried: a real network, with its delays and silently dead links.

### For the owner to decide

The six questions above are still open. This review adds two, and narrows the first.

7. **One stray keystroke can cost a waiting player the game.** While ann stalled on her turn, bob sent a single space with no line end. An hour later he was told "You've been silent for too long. Goodbye.", and ann won. Rule 12 in NOTES.md allows this. It takes a client that sends each key as it's pressed, and bob could have skipped her. Should a waiting player keep the seat anyway?
8. **On a full server, a newcomer can be put out after being welcomed.** One who had typed nothing for six seconds was told "The server is full. Try again later." when another connected and took the place. Clients that had sent a line kept theirs. This is how the server library makes room, but NOTES.md speaks only of refusing the extra client.

On question 1: the long wait was seen only on a connection that was a few seconds old. With 40 connections flooding `hint`, a player who had just connected waited 8 to 11 seconds for a first pair of lines. One who had been connected for over ten seconds waited at most 0.05. That fits the library's rule that new clients wait in line while it's overloaded, so games that are under way seem to be spared.

The owner has since decided all eight questions. Numbers 1, 6, 7 and 8 were faults, and are mended. The rest stay as the game plays.
