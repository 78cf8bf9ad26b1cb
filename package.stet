stet 55 sha384:26ddffcae810c9e652173bd82c143449b901fbec22662ef3d37be99e9c436ea6b13803723d2f2c6d0cbd96cded67af8a

// All that this program may access. If its code needs more, stet check says what to add.
limits src/main.stet
  may listen on ($HOST or 127.0.0.1):($PORT or 8080)
  may read $BACKUP_SENT
  // `including` lets an operator link a subfolder to another disk, which they name in MORE_DATA.
  may edit ($DATA or data) including $MORE_DATA

  // The store's rules are proved for every change, and each is made for whoever signed in.
  nobody may use saved_state.Tx.skip_proof, saved_state.Tx.act_for

  // Staff who could open, take over or shut an account could decide in its name, or stop its owner
  // from deciding, and the record names them all. So only the calls listed here may touch one.
  nobody may use other opt-outs
  nobody may use server/password_reset, server/api_keys, server/social_login
  nobody may use server/members except members.login_in, members.sign_up_and_log_in, members.log_in_by_name, members.log_out, members.new_password, members.identify_caller, members.add_admin_from_env, members.as_staff, members.set_role, members.Members.get, members.Members.by_name, members.Members.list, members.Members.new_roles, members.NewMember.to_member, members.Member.to_response

  // A role only changes with the manager's permission, from `access.as_manager`.
  only src/access may use members.as_staff

  // Only a start adds a manager.
  only src/main may use members.add_admin_from_env

  // This opens a stored repair without asking who for.
  only src/state may use private_rows.Private.read_for_index
