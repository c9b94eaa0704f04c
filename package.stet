stet 55 sha384:26ddffcae810c9e652173bd82c143449b901fbec22662ef3d37be99e9c436ea6b13803723d2f2c6d0cbd96cded67af8a

// All that this program may access. If its code needs more, stet check says what to add.
limits src/main.stet
  may listen on ($HOST or 127.0.0.1):($PORT or 8080)
  may read $BACKUP_SENT
  // `including` lets an operator link a subfolder to another disk, which they name in MORE_DATA.
  may edit ($DATA or data) including $MORE_DATA

  // A slice is only built for a grant, and only a grant's routes fetch one or look into it.
  only src/grants may use src/slice.build
  only src/grant_routes may use src/grants.Grants.fetch, src/look_up.key_pairs
  only src/grant_routes, src/look_up may use src/grants.Grants.preview

  // Whatever is sent for a column is read in one place, which checks keys and references.
  only src/cell may use src/value.read

  // A seeded generator can be predicted, so it may pick rows but not invent stand-ins.
  only src/grant_routes, src/task, deps/otlp may use random
  nobody may use saved_state.Tx.skip_proof
