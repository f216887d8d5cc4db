import calls { Edit }
import tasks
import test_tabs { css }
import server/scenarios { becomes_true }
import ./critics
import ./helpers { august, in_office }
import ./people

with scenarios, test_tabs

test "an assistant sees a critic's number, and changes their dates, only while holding them" {
  in_office(office => {
    lyn = office.add_critic("Lyn", [10])
    tab = office.ann.open_tab("/critics/{lyn}")
    expect not tab.is_visible("07700 900123") and not tab.is_visible("Change dates")
    tab.click("Take Lyn")
    expect tab.is_visible("07700 900123")
    tab.click("Change dates")
    tab.click("Thu 12 Aug")
    tab.click("Save dates")
    expect tab.is_visible("10 Aug, 12 Aug")
    tab.click("Let go")
    expect not tab.is_visible("07700 900123") and office.card(lyn).holder is none
  })
}

test "another assistant can't take, free, read or change a critic who is held" {
  in_office(office => {
    (lyn, bo) = (office.anns_critic("Lyn", [10]), office.bo)
    expect bo.send(Server.holds.take_on(lyn)) fails e and e.message == "Ann has already taken Lyn."
    expect bo.send(Server.holds.let_go(lyn)) fails e and e.message == "You don't hold Lyn."
    expect bo.send(Server.critics.set_dates(lyn, Edit.of([august(10)], []))) fails e
      and e.message == "Ann holds Lyn."
    expect bo.send(Server.critics.one(lyn)).contact is none
    expect bo.open_tab("/critics").texts(css("tbody td")).last() == "Ann"
  })
}

test "of three people who take a critic at once, exactly one gets them" {
  in_office(office => {
    lyn = office.add_critic("Lyn", [10])
    simulate(only: [], () => {
      takers = [copy office.ann, copy office.bo, copy office.pat]
      replies = tasks.map_index(3, i => takers[i].post_call(Server.holds.take_on(lyn)))
      expect replies.count(reply => reply.status() == 200) == 1
      for i, taker in takers {
        expect taker.send(Server.critics.one(lyn)).is_mine == (replies[i].status() == 200)
      }
    })
  })
}

test "an assistant whose Take arrives second is told who got there first" {
  in_office(office => {
    lyn = office.add_critic("Lyn", [10])
    tab = office.bo.open_tab("/critics/{lyn}")
    tab.set_network(:late_request(2s))
    tab.click("Take Lyn")
    office.ann.send(Server.holds.take_on(lyn))
    expect becomes_true(10s, () => tab.is_visible("Ann has already taken Lyn."))
  })
}

test "a publicist hands a critic over, but not from a screen that's behind" {
  in_office(office => {
    lyn = office.anns_critic("Lyn", [10])
    unheld = Seen.of(Holding { critic_id: lyn, holder_id: none })
    expect office.pat.send(Server.holds.hand_over(unheld, office.bo_id)) fails e
      and e.code == "changed_elsewhere"

    tab = office.pat.open_tab("/critics/{lyn}")
    tab.click("Hand to…")
    tab.click("Bo")
    expect office.card(lyn).holder?.name == "Bo"
    expect office.ann.send(Server.critics.one(lyn)).contact is none
  })
}

test "disabling an assistant frees their critics, and they can't be handed any" {
  in_office(office => {
    (lyn, abe) = (office.anns_critic("Lyn", [10]), office.add_critic("Abe", [10]))
    office.bo.send(Server.holds.take_on(abe))
    office.pat.send(Server.people.set_disabled(office.bo_id, true))
    expect office.card(abe).holder is none and office.card(lyn).holder?.name == "Ann"

    unheld = Seen.of(Holding { critic_id: abe, holder_id: none })
    expect office.pat.send(Server.holds.hand_over(unheld, each("nobody", office.bo_id))) fails e
      and e.message == "That person is no longer on the team."
  })
}

test "an assistant who takes a critic just as they're disabled isn't left holding them" {
  in_office(office => {
    lyn = office.add_critic("Lyn", [10])
    taking = office.bo.new_call(Server.holds.take_on(lyn))
    disabling = office.pat.new_call(Server.people.set_disabled(office.bo_id, true))
    simulate(only: [], () => {
      racers = [copy disabling, copy taking]
      statuses = tasks.map_index(2, i => racers[i].send().status())
      expect statuses == [200, 200] or statuses == [200, 401]
      office.ann.send(Server.holds.take_on(lyn))
      expect office.card(lyn).holder?.name == "Ann"
    })
  })
}
