stet 55 sha384:26ddffcae810c9e652173bd82c143449b901fbec22662ef3d37be99e9c436ea6b13803723d2f2c6d0cbd96cded67af8a

// All that this program may access.
limits src/main.stet
  may listen on ($HOST or 127.0.0.1):($PORT or 8080)
  may connect to $DATABASE_URL

  // One file says which rows a statement can reach. Plain SQL can reach any.
  only src/access may use server/tables
  only src/movements, src/stock, src/units may use src/access.valid_movements
  only src/units may use src/access.all_credits, src/access.unit_locks
  nobody may use db.unchecked

  // A list can't get its page without having its query checked.
  only src/lists may use owned.Wanted.page

  // Every change runs at read committed, and takes its own locks.
  only src/main may use db.all_read_committed, db.Db.implement
