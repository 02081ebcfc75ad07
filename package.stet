stet 55 sha384:26ddffcae810c9e652173bd82c143449b901fbec22662ef3d37be99e9c436ea6b13803723d2f2c6d0cbd96cded67af8a

// All that this program may access. If its code needs more, stet check says what to add.
limits src/main.stet
  may edit $--out, $--key, $--dir
  may read args, /dev/stdout  // to see whether two of them are the same file

  // The code that draws the pupil's page can't ask where a shot goes, or which aim scores.
  only src/shot may use src/course.plot
  only src/puzzle, src/maker may use src/shot.follow
  only src/maker may use src/puzzle.stet
  only src/main, src/class_set may use src/maker.stet
  only src/pages may use src/key.stet, src/hint.stet
  only src/bundle may use src/answers.stet
  only src/main, src/bundle may use src/pages.stet
  only src/main may use src/class_set.stet, src/bundle.stet

  // Only main can draw a fresh seed, or read the clock or a setting.
  only src/main may use ports
