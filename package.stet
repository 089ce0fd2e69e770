stet 55 sha384:26ddffcae810c9e652173bd82c143449b901fbec22662ef3d37be99e9c436ea6b13803723d2f2c6d0cbd96cded67af8a

// Decks are only read, and nothing outside the learner's folder is written. The time zone gives
// a plan its today.
limits src/main.stet
  may read $1, $--against, /etc/localtime, /usr/share/zoneinfo
  may edit $2
