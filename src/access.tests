import server/access_test { Customer }
import server/scenarios { anonymous }
import server/two_worlds
import ./account { joined, signed_in }
import ./main { play }
import ./people { invited }

// The whole team works on the same data, so this tests the roles. It finds each export by itself.
test "a visitor can use nothing, and an assistant nothing that's for publicists" with scenarios {
  set_time_limit(5m)
  access_test.run(play, set_up_users, [:shared("/*")])
}

// This plays a scene twice, changing only a secret, and fails if any route then sends an outsider
// something different.
test "only a publicist can tell what an assistant's email address is" with scenarios {
  set_time_limit(5m)
  two_worlds.run(play, worlds => {
    (admin, (bo, _)) = (signed_in("admin"), invited("bo"))
    _ = worlds.secretly_either(
      owner: admin,
      outsiders: [bo, anonymous()],
      () => admin.post_call(Server.people.invite("Ann", "ann@example.com", :assistant)),
      () => admin.post_call(Server.people.invite("Ann", "amy@example.com", :assistant)),
    )
  })
}

// What they may use is listed after `except`, so that a route that's added later is refused too.
const not_for_assistants = """
  /_calls/* except /_calls/account/* /_calls/reset/* /_calls/session /_calls/sign_out
  /_calls/shows/list /_calls/shows/one /_calls/performances/calendar
  /_calls/critics/list /_calls/critics/one /_calls/critics/season /_calls/critics/set_dates
  /_calls/holds/take_on /_calls/holds/let_go /_calls/call_list/* /_calls/invitations/*
  /_calls/bookings/for_show /_calls/reviews/* /_calls/history/*
  """

const not_for_visitors = """
  /_calls/* except /_calls/account/join /_calls/account/sign_in /_calls/reset/* /_calls/session
  /_calls/sign_out
  """

// This is called for each of two users, on one server.
fn set_up_users(name: Str) -> Customer {
  (assistant, signed_out, publicist) = (joined(name), joined("old-{name}"), signed_in("admin"))
  expect signed_out.post("/_calls/sign_out", "").status() == 204
  (leaver, leaver_id) = invited("left-{name}", :publicist)
  publicist.send(Server.people.set_disabled(leaver_id, true))
  Customer {
    people: [publicist, copy assistant],
    refused: [
      (assistant, not_for_assistants),
      (signed_out, not_for_visitors),
      (leaver, not_for_visitors),
    ],
  }
}
