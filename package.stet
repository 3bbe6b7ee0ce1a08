stet 56 sha384:658c0ceddce032c2ec93ad0d6c2df790ca35b82e3f3ce2910de0543e517042ed50e513aa28f6096ac7d51be6bb79e9c1

// The sites that the page may load from or send to. It checks each address against this as it runs (stet doc NEEDS, Pages).
limits site
  may connect to self

  // A game's number gives its secret away, so the views mustn't be able to turn one into the other.
  only site/src/game, site/src/new_number may use site/src/yard.Yard.secret
  only site/src/yard_bar may use site/src/new_number.number_after

  // Nor may they play on a copy of the game, where a ring or an answer would cost nothing.
  only site/src/progress may use site/src/game.Game.try_ring, site/src/game.Game.join_big_game
  only site/src/progress may use site/src/game.Game.answer
  only site/src/session may use site/src/progress.Progress.play

  // Nor may they get help without paying for it.
  only site/src/game, site/src/progress may use site/src/game.Game.suggestion, site/src/game.Game.fitting
  only site/src/game may use site/src/advice.best_ring

ui site/
