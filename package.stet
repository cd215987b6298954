stet 55 sha384:26ddffcae810c9e652173bd82c143449b901fbec22662ef3d37be99e9c436ea6b13803723d2f2c6d0cbd96cded67af8a

// All that this program may access. If its code needs more, stet check says what to add.
limits src/main.stet
  may listen on $--listen
  may connect to anything
  may read $--tokens, $BACKUP_SENT, $TLS_CERT, $TLS_KEY
  may edit $--data

  // The grace period's rules let a withdrawal through, so only the partner's own word may make one.
  only src/partner, src/duties may use src/state.State.withdraw
  only src/state may use src/deposits.Deposits.withdraw
  only src/hourly may use src/state.State.begin_next_hour

  // The owner names the host and the certificate, and only a link acts on them.
  only src/link may use net.connect, Tls.any_trust
  only src/link, src/protocol may use net.any_host

  nobody may use saved_state.Tx.skip_proof
