stet 55 sha384:26ddffcae810c9e652173bd82c143449b901fbec22662ef3d37be99e9c436ea6b13803723d2f2c6d0cbd96cded67af8a

// All that this program may access. If its code needs more, stet check says what to add.
limits src/main.stet
  may edit $1
  only src/storage, src/recovered, test/large, test/links, test/two_designers, test/slow_edit, test/slow_move, test/pool may use files
  // The odds can take any time. Once the screen is open, they're worked out through src/timed.
  only src/document, src/sample, src/timed may use src/survey.Survey.new
  only src/survey may use src/odds.Odds.of
