stet 55 sha384:26ddffcae810c9e652173bd82c143449b901fbec22662ef3d37be99e9c436ea6b13803723d2f2c6d0cbd96cded67af8a

// All that this program may access. If its code needs more, stet check says what to add.
limits src/main.stet
  may read $--rules
  may run nothing

  // The sesame stays hidden during the shift, since only the review can work out where it is.
  only src/review, src/chains, src/film, src/rewind may use src/sesame.replay, src/sesame.history
  only src/trials may use src/sesame.readings
  only src/investigation may use src/reel.Reel.new
  only src/investigation, src/fixes may use src/chains.trace_back, src/chains.heaviest
  only src/investigation may use src/fixes.Search.suggestions
  only src/view may use src/review.Review.new
