stet 55 sha384:26ddffcae810c9e652173bd82c143449b901fbec22662ef3d37be99e9c436ea6b13803723d2f2c6d0cbd96cded67af8a

// All that this program may access. If its code needs more, stet check says what to add.
limits src/main.stet
  may listen on ($HOST or 127.0.0.1):($PORT or 8080)
  may connect to $DATABASE_URL

  // One file says which rows a statement can reach. Plain SQL can reach any (stet doc POSTGRES).
  only src/access may use server/tables
  only src/callers may use src/access.find_token_owner, src/access.for_token_checks
  only src/visibility may use src/access.for_visibility
  only src/rounds may use src/access.for_rounds
  only src/purge may use src/access.for_purge
  only src/removal may use src/access.for_removal
  nobody may use db.unchecked

  // A plain SignedIn may have lost its token while it waited. A lookup checks it once it has its turn.
  only src/lookup may use http.SignedIn.admit
