import server/access_test { Customer }
import server/scenarios { TestClient, anonymous, checkpoint }
import server/two_worlds
import ../share/game { Turn }
import ./account { joined, mailed_code, signed_in }
import ./cast { Trio, cys_seat, first_guest, gathered, race_of_three }
import ./chat
import ./lobby
import ./main { play }
import ./people { invited }
import ./races
import ./racing
import ./reset

// This fails if a user can see or change what's another's, or use what's only for staff. It finds
// each export by itself.
test "each route keeps users apart" with scenarios {
  set_time_limit(5m)
  access_test.run(play, set_up_users, [
    :shared("/_calls/account/join"),
    :shared("/_calls/reset/*"),
    :shared_input("/_calls/lobby/join", "code"),  // A race's code is its invitation.
    :shared("/_calls/lobby/invitation"),
  ])
}

// The test above lets a `:shared` route send anything. This one plays a scene twice, changing only
// a secret, and fails if any route then sends an outsider something different.
test "only staff can tell what a member's email address is" with scenarios {
  set_time_limit(5m)
  two_worlds.run(play, worlds => {
    (admin, (bo, _)) = (signed_in("admin"), invited("bo"))
    outsiders = [bo, anonymous()]
    _ = worlds.secretly_either(
      owner: admin,
      outsiders: outsiders,
      () => admin.post_call(Server.people.invite("Ann", "ann@example.com", :member)),
      () => admin.post_call(Server.people.invite("Ann", "amy@example.com", :member)),
    )

    for outsider in outsiders {
      _ = outsider.post_call(Server.racing.make_move("no-race", Turn {}, :stand))
    }
  })
}

test "nobody outside a race can tell what's said or offered in it" with scenarios {
  set_time_limit(5m)
  two_worlds.run(play, worlds => {
    (bo, outsiders) = (race_of_three().bo, [joined("Mal"), signed_in("admin"), anonymous()])
    _ = worlds.secretly(owner: bo.client, outsiders: outsiders, () => {
      bo.make(:offer(cys_seat, 7))
      bo.client.post_call(Server.chat.say(bo.race_id, "marmalade"))
    })

    for number, outsider in outsiders {
      _ = outsider.post_call(Server.racing.make_move(bo.race_id, Turn {}, :offer(cys_seat, 7)))
      (_, since) = (joined("spare{number}"), checkpoint())
      _ = outsider.post_call(Server.reset.send_link("spare{number}@example.com"))
      code = mailed_code("spare{number}", since)
      _ = outsider.post_call(Server.reset.set_password(code, "a-new-password"))
    }
  })
}

// List what a lower role may use after `except`, so that a route that's added later is refused too.
const only_for_admins = """
  /_calls/people/* except /_calls/people/list /_calls/people/invite /_calls/people/withdraw
  /_calls/people/set_disabled
  """

// This is called for each of two users, on one server. If the test can't make an export work, it
// prints a line to add here, and a release waits for that.
fn set_up_users(name: Str) -> Customer {
  (user, signed_out, admin) = (joined(name), joined("old-{name}"), signed_in("admin"))
  expect signed_out.post("/_calls/sign_out", "").status() == 204
  ((clerk, _), (leaver, leaver_id)) =
    (invited("clerk-{name}", :staff), invited("left-{name}", :staff))
  friend = joined("friend-{name}")
  rival = joined("rival-{name}")
  set_up_races(user, friend, leaver)
  set_up_break(user, friend, rival)
  Customer {
    people: [user, friend, rival],
    staff: [copy admin, copy clerk],  // lobby.tests and racing.tests keep them out of races.
    staff_only: ["/_calls/people/*"],
    refused: [(signed_out, "/_calls/account/my_name"), (clerk, only_for_admins)],
    leavers: [(leaver, admin.new_call(Server.people.set_disabled(leaver_id, true)))],
  }
}

// Sends the calls that take more than one person, which the test can't work out by itself.
fn set_up_races(host: TestClient, friend: TestClient, leaver: TestClient) {
  lobby_id = gathered(host, [friend, leaver])
  friend.send(Server.lobby.leave(lobby_id))
  first_guest = host.send(Server.races.one(lobby_id)).racers[0].player
  host.send(Server.lobby.remove_player(lobby_id, first_guest))

  id = gathered(host, [friend, leaver])
  host.send(Server.lobby.start(id))
  friend.send(Server.racing.make_move(id, Turn {}, :offer(2, 1)))
  friend.send(Server.racing.make_move(id, Turn {}, :tip(2, 1)))

  finished_id = gathered(host, [friend])
  host.send(Server.lobby.start(finished_id))
  friend.send(Server.racing.make_move(finished_id, Turn {}, :leave))
  _ = host.send(Server.lobby.rematch(finished_id))
}

fn set_up_break(host: TestClient, friend: TestClient, rival: TestClient) {
  cup = Trio(host, friend, rival).started(heats: 2)
  cup.let_bo_win()
  cup.bo.press_ready()
}
