# Notes

## Open questions about the spec
- **Is a thing that could only get in by assuming itself out, or unsettled?** The spec only says that it isn't in. Here it's out, and costs nothing, so a bag of "every bag that holds itself" doesn't hold itself. Unsettled is kept for circles that pass through a "not". Logicians call this the well-founded semantics.
- **May a player label a rival's bag?** Here, no. A rival's bag is tangled through a label on your own.
- **Is a label one card, or several?** Here it's one, and a new card replaces the old one.
- **The spec gives no deck, points, turns or ending.** Those in README.md are this program's choices.

## Rules that must always hold
1. Nothing is in a bag unless that follows from the labels without assuming itself.
2. Nothing is called unsettled, or out, if the labels put it in, and nothing is called unsettled if they keep it out.
3. A bag of all bags that don't hold themselves is always unsettled about itself.
4. The order in which bags are examined never changes the result.
5. Sure contents score, unsettled ones cost points, and nothing else changes my score.
6. Only I label my bags, on my turn, with a card from my hand, which nobody else sees. A refused move changes nothing.
7. The reasoning that I'm given is true, and agrees with the score.
