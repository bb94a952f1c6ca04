// What the server tells a new player.

pub const greeting = """
  Welcome to The Bag of All Bags, a card game for two to four players.
  Type rules to learn it, help for the commands, or join NAME to play.
  To play alone, join, seat a computer player with bot NAME, and type start.

  """

pub const commands = """
  join NAME [ROOM]    take a seat. Friends who name the same room play together
  bot NAME [easy|hard]
                      seat a computer player, which is hard unless you say easy.
                      To play alone: join ann, then bot rob, then start
  dismiss NAME        remove a bot
  start               deal a game to everyone in the room
  look                show the bags and the scores
  history             list the turns so far, and the cards that you saw go under
                      the deck
  hand                show your cards
  play CARD BAG ...   label your bag, and name a rival's bag for each _
                        play 2 A      puts your second card on A
                        play 4 B D    puts your fourth on B, with D in its blank
  try CARD BAG ...    see what that play would do, at any time and in private
  hint [easy|hard]    ask in private what a bot would do in your place
  why THING in BAG    ask for the reasoning, as in: why red-key in A
  pass                end your turn, and trade your hand for a new one
  skip                end the turn of a player who has taken over three minutes
  leave               give up your seat
  rules, help, quit

  """

pub const rules = """
  There are nine trinkets: a key, a coin and a bell in each of red, green and
  blue. You own three bags, one of each color. Bags are things too, so a bag can
  hold bags, even itself, and one thing can be in many bags at once.

  On your turn, put a card on one of your bags as its new label, and draw another.
  Fill each blank on the card with a rival's bag. A bag with no label is empty.
  A traded hand and a covered label go under the deck in order, so counting cards
  is fair.

  After each label, every bag is worked out afresh. A thing is in a bag only if
  that follows from the labels without assuming itself, so two bags that just copy
  each other are empty. If it goes round in a circle with a "not" in it, and no
  plain fact decides it, then it's unsettled.

  After each round, all your bags score: +1 for a trinket that's surely in, +2 for
  a bag that's surely in, and -1 for anything unsettled. The lead then moves on.
  The best total after six rounds wins, or after eight with four players.

  A tip: if a rival's A takes "everything not in D", and D is yours, try labeling
  D "everything in A".

  """
