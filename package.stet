stet 55 sha384:26ddffcae810c9e652173bd82c143449b901fbec22662ef3d37be99e9c436ea6b13803723d2f2c6d0cbd96cded67af8a

// All that this program may access. If its code needs more, stet check says what to add.
limits src/main.stet
  may listen on ($HOST or 127.0.0.1):($PORT or 8080)
  may read $BACKUP_SENT
  // `including` lets an operator link a subfolder to another disk, which they name in MORE_DATA.
  may edit ($DATA or data) including $MORE_DATA
  // The truth is looked up only to score a final answer, and to compare it for an instructor.
  only src/submission, src/comparison may use src/camera.Picture.source
  only src/dish may use src/submission.score
  only src/comparison may use src/dish.Dish.truth
  only src/access may use src/comparison.compare
  // A picture or a score from a dish that isn't then saved would be a free look at it.
  only src/dish may use src/camera.photograph
  only src/replies may use src/dish.Dish.take_picture, src/dish.Dish.take_pictures, src/dish.Dish.submit
  only src/student_routes, src/privacy may use src/replies.stet
  nobody may use src/privacy.stet
  // Every change is covered by the proofs of `State.rules`.
  nobody may use saved_state.Tx.skip_proof
  // Accounts come only from joining and from the instructor's settings, and roles never change.
  nobody may use members.sign_up, members.sign_up_and_log_in, members.add_account
  nobody may use members.sign_up_as_guest, members.sign_up_with_identity, members.set_role
  only src/main may use members.add_admin_from_env
  only src/shut_out may use members.allowed_by_app
  only src/join_code may use settings.Secret.expose

// The page needs nothing from another host.
limits site
  may connect to self
  // Light is spent only by a stored order, and links are sent only from the question about them.
  only site/src/ordering may use site/src/server/api.take_pictures
  only site/src/submitting may use site/src/server/api.submit

ui site/

// The page and the server both use these files, so anyone can read them.
shared share/
