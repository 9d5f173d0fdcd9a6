stet 55 sha384:26ddffcae810c9e652173bd82c143449b901fbec22662ef3d37be99e9c436ea6b13803723d2f2c6d0cbd96cded67af8a

// All that this program may access. The store can also read a backup's receipt from $BACKUP_SENT,
// but SPEC.md allows nothing outside DATA, so that's denied on purpose, and check warns of it.
limits src/main.stet
  may listen on 127.0.0.1:($PORT or 8080)
  may edit ($DATA or data)
  only src/tokens may use settings.Secret.expose
  nobody may use saved_state.Tx.skip_proof
