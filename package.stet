stet 55 sha384:26ddffcae810c9e652173bd82c143449b901fbec22662ef3d37be99e9c436ea6b13803723d2f2c6d0cbd96cded67af8a

// All that this program may access.
limits src/main.stet
  may listen on 127.0.0.1:($PORT or 8080)
  may edit ($DATA or data)
  nobody may use saved_state.Tx.skip_proof
  only src/sign_in may use settings.Secret.expose
  // Host isn't checked, which is safe only while no route is open to everyone.
  nobody may use http.Anyone.admit, http.IfSignedIn.admit, http.Visitor.admit
  // The store would also read a folder named by BACKUP_SENT. SPEC.md allows nothing outside DATA,
  // so that is left out, in spite of the warning.
