stet 55 sha384:26ddffcae810c9e652173bd82c143449b901fbec22662ef3d37be99e9c436ea6b13803723d2f2c6d0cbd96cded67af8a

// All that this program may access.
limits src/main.stet
  may listen on ($HOST or 127.0.0.1):($PORT or 8080)
  may connect to $DATABASE_URL

  // One file says which rows a statement can reach. Plain SQL can reach any.
  only src/access may use server/tables
  only src/stored_lists may use src/access.list_uses, src/access.all_opt_outs
  only src/access, src/stored_directory may use src/access.current_attributes, src/access.attribute_sets_to_change
  only src/stored_directory may use src/access.switched_off_people
  nobody may use db.unchecked

  // Only the callers in access.stet go by the token and the role that someone has now.
  nobody may use http.SignedIn.admit, http.Staff.admit, http.MaybeStaff.admit, verbs.HasRole.admit

  // A Registrar's transaction has to be at read committed. The only other is one that saves an
  // audience, which has already been worked out.
  only src/writes may use src/access.Registrar.wait_for_turn
  only src/writes may use db.read_committed
