stet 55 sha384:26ddffcae810c9e652173bd82c143449b901fbec22662ef3d37be99e9c436ea6b13803723d2f2c6d0cbd96cded67af8a

// All that this program may access. If its code needs more, stet check says what to add.
limits src/main.stet
  may listen on ($HOST or 127.0.0.1):($PORT or 8080)
  may connect to $DATABASE_URL

  // One file says which rows a statement can reach. Plain SQL can reach any.
  only src/access may use server/tables
  nobody may use db.unchecked

  // The library's own verbs would ignore what a handler doesn't read.
  only src/routes may use http.Call.inputs, http.Router.reads
  only src/routes, src/queueing may use http.Router.writes

  // Costings, lots and postings are only written as a proved plan says.
  only src/books may use src/access.Turn.costings, src/access.Turn.lots, src/access.Turn.postings

  // An entry is only restated where the amendment is judged, and its books are settled.
  only src/amendments may use src/access.Turn.amendments, src/access.Turn.restatements

  // A month is only closed where the closing is judged.
  only src/months may use src/access.ClosingTurn.books

  // A name only gets its key where it's compared with the others.
  only src/catalog may use src/access.name_keys
