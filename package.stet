stet 55 sha384:26ddffcae810c9e652173bd82c143449b901fbec22662ef3d37be99e9c436ea6b13803723d2f2c6d0cbd96cded67af8a

// All that this program may access. If its code needs more, stet check says what to add.
limits src/main.stet
  may listen on $--listen
  may read $BACKUP_SENT
  may edit $DATA, data
  nobody may use saved_state.Tx.skip_proof

  // Only a connection's commands carry out a request, since they check the caller's role. Other
  // modules may run the survey, and the store's own hooks.
  only src/talk may use src/commands.stet
  only src/commands may use src/state.stet except src/state.State.is_surveyed, src/state.State.survey_more, src/state.State.rules, src/state.MailingIndexes.add_keys
