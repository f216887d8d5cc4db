import calls { Edit, Seen }
import server/access_test { Customer }
import server/scenarios { TestClient, anonymous }
import server/two_worlds
import ./account { joined, signed_in }
import ./call_sheet
import ./critics { CriticDetails }
import ./helpers { august, clock, critic_details, evening, open_office }
import ./holds { Holding }
import ./invitations { Standing }
import ./main { play }
import ./people { invited }
import ./state { Review }
import ./performances
import ./reviews
import ./sample

// The whole team works on the same data, so this tests the roles. It finds each export by itself.
test "a visitor can use nothing, and an assistant nothing that's for publicists" with scenarios {
  set_time_limit(5m)
  access_test.run(play, set_up_users, [:shared("/*")])
}

// These two play a scene twice, changing only a secret, and fail if any route then sends an
// outsider something different.
test "only a publicist can tell what an assistant's email address is" with scenarios {
  set_time_limit(5m)
  two_worlds.run(play, worlds => {
    (admin, (bo, _)) = (signed_in("admin"), invited("bo"))
    _ = worlds.secretly_either(
      owner: admin,
      outsiders: [bo, anonymous()],
      () => admin.post_call(Server.people.invite("Ann", "ann@example.com", :assistant)),
      () => admin.post_call(Server.people.invite("Ann", "amy@example.com", :assistant)),
    )
    try_the_rest([bo, anonymous()], "", "")
  })
}

test "an assistant can't tell how to reach a critic whom another holds" with scenarios {
  set_time_limit(5m)
  two_worlds.run(play, worlds => {
    office = open_office()
    lyn = office.anns_critic("Lyn", [10])

    // So that she's in a list of bookings and one of reviews, as well as on Hamlet's call list.
    lear = office.add_show("Lear", [8, 10], clock(19, 30))
    faust = office.add_show("Faust", [8, 10], clock(19, 30))
    office.ann.send(Server.invitations.book(lear.seen(lyn), evening(10)))
    office.ann.send(Server.reviews.record(faust.seen(lyn), evening(8), Review {
      published: august(9),
    }))

    _ = worlds.secretly_either(
      owner: office.pat,
      outsiders: [office.bo, anonymous()],
      () => office.pat.post_call(Server.critics.update(lyn, new_contact(1))),
      () => office.pat.post_call(Server.critics.update(lyn, new_contact(2))),
    )
    for guess in ["07700 900001", "0002", "lyn1@", "lyn2@example.com", "Lyn"] {
      _ = office.bo.post_call(Server.call_sheet.find(guess))
    }

    try_the_rest([office.bo, anonymous()], office.hamlet.id, lyn)
  })
}

fn lyn_with(number: Int) -> CriticDetails {
  contact = Contact { phone: "07700 90000{number}", email: "lyn{number}@example.com" }
  critic_details("Lyn", [10], contact: contact)
}

fn new_contact(number: Int) -> Edit<CriticDetails> {
  Edit.of(critic_details("Lyn", [10]), lyn_with(number))
}

// two_worlds can't make up arguments for these writes.
fn try_the_rest(outsiders: [TestClient], show_id: Str, critic_id: Str) {
  seen = Seen.of(Standing { critic_id, show_id, stage: :open })
  (review, guess) = (Review { published: august(9) }, lyn_with(1))
  for outsider in outsiders {
    _ = outsider.post_call(Server.critics.update(critic_id, Edit.of(guess, guess)))
    _ = outsider.post_call(Server.performances.add(show_id, [august(20)], clock(12, 0)))
    _ = outsider.post_call(Server.reviews.record(seen, evening(8), review))
    _ = outsider.post_call(Server.reviews.update(critic_id, show_id, Edit.of(review, review)))
    _ = outsider.post_call(Server.sample.load())
  }
}

// What they may use is listed after `except`, so that a route that's added later is refused too.
const not_for_assistants = """
  /_calls/* except /_calls/account/* /_calls/reset/* /_calls/session /_calls/sign_out
  /_calls/shows/list /_calls/shows/one /_calls/performances/calendar
  /_calls/critics/list /_calls/critics/one /_calls/critics/season /_calls/critics/set_dates
  /_calls/holds/take_on /_calls/holds/let_go /_calls/call_list/* /_calls/invitations/*
  /_calls/bookings/for_show /_calls/prospects/for_critic /_calls/reviews/* /_calls/history/*
  /_calls/call_sheet/* /_calls/ring_backs/*
  """

const not_for_visitors = """
  /_calls/* except /_calls/account/join /_calls/account/sign_in /_calls/reset/* /_calls/session
  /_calls/sign_out
  """

// This is called for each of two users, on one server.
fn set_up_users(name: Str) -> Customer {
  (assistant, signed_out, publicist) = (joined(name), joined("old-{name}"), signed_in("admin"))
  expect signed_out.post("/_calls/sign_out", "").status() == 204
  (leaver, leaver_id) = invited("left-{name}", :publicist)
  publicist.send(Server.people.set_disabled(leaver_id, true))

  critic_id = publicist.send(Server.critics.add(critic_details("Critic {name}", [10])))
  unheld = Seen.of(Holding { critic_id, holder_id: none })
  publicist.send(Server.holds.hand_over(unheld, assistant.send(Server.account.me()).id))
  Customer {
    people: [publicist, copy assistant],
    refused: [
      (assistant, not_for_assistants),
      (signed_out, not_for_visitors),
      (leaver, not_for_visitors),
    ],
  }
}
