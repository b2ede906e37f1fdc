stet 55 sha384:26ddffcae810c9e652173bd82c143449b901fbec22662ef3d37be99e9c436ea6b13803723d2f2c6d0cbd96cded67af8a

// All that this program may access. If its code needs more, stet check says what to add.
limits src/main.stet
  // src/waker.stet finds the runner's own children in /proc.
  may read $--assignments, $--shorts, /proc/self/task
  may edit $--results
  // A folder can't be listed here. src/programs.stet only starts files that are in --programs.
  may run anything
  only src/programs, src/waker may use programs
