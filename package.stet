stet 55 sha384:26ddffcae810c9e652173bd82c143449b901fbec22662ef3d37be99e9c436ea6b13803723d2f2c6d0cbd96cded67af8a

// All that this program may access.
limits src/main.stet
  may listen on ($HOST or 127.0.0.1):($PORT or 8080)
  may connect to $DATABASE_URL

  // One file says which rows a statement can reach. Plain SQL can reach any.
  only src/access may use server/tables

  // A sighting is written along with its history, and changed only by a revision, its withdrawal or
  // a reviewer.
  only src/sightings may use src/access.sightings_to_write, src/access.history_to_write
  only src/reassign, src/reviews may use src/sightings.identify_as
  only src/reviews may use src/sightings.save_correction
  only src/catch_up may use src/sightings.replay
  nobody may use db.unchecked
