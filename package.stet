stet 55 sha384:26ddffcae810c9e652173bd82c143449b901fbec22662ef3d37be99e9c436ea6b13803723d2f2c6d0cbd96cded67af8a

// All that this program may access. If its code needs more, stet check says what to add.
limits src/main.stet
  may listen on $--listen

  // Any other function of a game could give a card away, so the server can't call it. Before you
  // add one here, add it to the proof in src/privacy.stet. `with_card` needs none, as it's given no game.
  only src/game may use src/game.stet except src/game.Game.new, src/game.Game.hand, src/game.Game.history, src/game.Game.preview, src/game.Game.play, src/game.Game.pass, src/game.Game.skip, src/game.Game.leave, src/game.with_card
