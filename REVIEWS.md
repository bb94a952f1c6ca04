# Reviews

## 2027-01-09, of 070a949

**No bug found.** All of this was tried on the built server, over TCP.

- About 1,300 random games of two to four people, some of whom left, quit or dropped out, were compared with a separate model written from the cards' words. Each try's totals, each player's history after every turn, the final scores and winners, and 2,000 hints agreed with it. So did 1.5 million answers to `why`, read back step by step, down to the circle with a "not" in it.
- Odd input: capitals, tabs, CR LF, a byte at a time, bytes that aren't text, lines of 256 bytes, 257 bytes and 3 MB, an HTTP request, bags that aren't in the game, and a client that closes its sending side.
- A stranger who joins after a game, two `skip`s at once after three real minutes, 400 games in a row against three bots, a full server, a shutdown during a game, and a restart.
- Not tried: the rules about an hour's silence, which were only read, and a `quit` or a drop in the same instant as a move.

### For the owner to decide

README.md or NOTES.md names each of these gaps. Each was seen, and could hurt a player.

1. **A stranger's hints can stall other rooms.** There's no limit on a client's pace. Each of 20 connections began a game with three bots, and sent 5,000 `hint`s at once. A player in another room with three bots then sent `pass` and a second line together, and waited 12 seconds for the replies. It was 4 seconds with 5 such connections, 35 with 50, and over a minute with 100. Later pairs of lines took under 0.3 seconds, and lines sent one at a time under 0.1. Should a client's pace be limited?
2. **A dropped connection loses the game for good.** ann's connection closed in round 1, and bob won at once. She came back as a newcomer. A restart likewise ends every game. Should a seat be kept for a while?
3. **A stranger can take over a room.** `join eve`, `bot b` and `start` shut everyone else out of `main`, which is the room that newcomers get. In a room whose game had ended, a stranger dismissed its bot and started another game, which erased the history. Repeating `join` and `leave` for four seconds disconnected a member who wasn't reading, though not one who was.
4. **A bot's speed tells something of its hand.** In 300 games, the reply with a bot's move in round 2 typically took 0.6 ms if it held no card with two blanks, 2.4 ms with one, and 4.3 ms with two. No text gave a card away, and this was on the loopback address, where such times are easiest to tell apart.
5. **`history` leaves out the hands that rivals traded in,** which its ticket can be read to ask for. bob's pass showed him five cards, and showed ann just "bob passes." This is the open question in NOTES.md. Showing them would break rules 6 and 9, so today's answer looks like the safer one.
6. **A hundred rooms is just past what two seconds allow.** Twice in most games, three bots make six moves in a row. When 100 rooms reached such a turn together, the last waited 1.4 to 2.5 seconds, and with 50 rooms at most 1.3. README.md says "about a hundred", and the times depend on the machine.
