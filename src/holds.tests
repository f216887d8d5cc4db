import calls { Edit }
import tasks
import test_tabs { BrowserTab, css }
import server/scenarios { becomes_true, wait }
import ./critics
import ./helpers { Office, august, in_office, question }
import ./people

with scenarios, test_tabs

test "an assistant sees a critic's number, and changes their dates, only while holding them" {
  in_office(office => {
    lyn = office.add_critic("Lyn", [10])
    tab = office.ann.open_tab("/critics/{lyn}")
    expect not tab.is_visible("07700 900123") and not tab.is_visible("Change dates")
    tab.click("Take Lyn")
    expect tab.is_visible("07700 900123")
    tab.click("Change dates")
    tab.click("Thu 12 Aug")
    tab.click("Save dates")
    expect tab.is_visible("10 Aug, 12 Aug")
    tab.click("Let go")
    expect not tab.is_visible("07700 900123") and office.card(lyn).holder is none
  })
}

test "another assistant can't take, free, read or change a critic who is held" {
  in_office(office => {
    (lyn, bo) = (office.anns_critic("Lyn", [10]), office.bo)
    expect bo.send(Server.holds.take_on(lyn)) fails e and e.message == "Ann has already taken Lyn."
    expect bo.send(Server.holds.let_go(lyn)) fails e and e.message == "You don't hold Lyn."
    expect bo.send(Server.critics.set_dates(lyn, Edit.of([august(10)], []))) fails e
      and e.message == "Ann holds Lyn."
    expect bo.send(Server.critics.one(lyn)).contact is none
    expect bo.open_tab("/critics").texts(css("tbody td")).last() == "Ann"
  })
}

test "of three people who take a critic at once, exactly one gets them" {
  in_office(office => {
    lyn = office.add_critic("Lyn", [10])
    simulate(only: [], () => {
      takers = [copy office.ann, copy office.bo, copy office.pat]
      replies = tasks.map_index(3, i => takers[i].post_call(Server.holds.take_on(lyn)))
      expect replies.count(reply => reply.status() == 200) == 1
      for i, taker in takers {
        expect taker.send(Server.critics.one(lyn)).is_mine == (replies[i].status() == 200)
      }
    })
  })
}

test "an assistant whose Take arrives second is told who got there first" {
  in_office(office => {
    lyn = office.add_critic("Lyn", [10])
    tab = office.bo.open_tab("/critics/{lyn}")
    tab.set_network(:late_request(2s))
    tab.click("Take Lyn")
    office.ann.send(Server.holds.take_on(lyn))
    expect becomes_true(10s, () => tab.is_visible("Ann has already taken Lyn."))
  })
}

test "a publicist hands a critic over, but not from a screen that's behind" {
  in_office(office => {
    lyn = office.anns_critic("Lyn", [10])
    unheld = Seen.of(Holding { critic_id: lyn, holder_id: none })
    expect office.pat.send(Server.holds.hand_over(unheld, office.bo_id)) fails e
      and e.code == "changed_elsewhere"

    tab = office.pat.open_tab("/critics/{lyn}")
    tab.click("Hand to…")
    tab.click("Bo")
    expect office.card(lyn).holder?.name == "Bo"
    expect office.ann.send(Server.critics.one(lyn)).contact is none
  })
}

test "disabling an assistant frees their critics, and they can't be handed any" {
  in_office(office => {
    (lyn, abe) = (office.anns_critic("Lyn", [10]), office.add_critic("Abe", [10]))
    office.bo.send(Server.holds.take_on(abe))
    office.pat.send(Server.people.set_disabled(office.bo_id, true))
    expect office.card(abe).holder is none and office.card(lyn).holder?.name == "Ann"

    unheld = Seen.of(Holding { critic_id: abe, holder_id: none })
    expect office.pat.send(Server.holds.hand_over(unheld, each("nobody", office.bo_id))) fails e
      and e.message == "That person is no longer on the team."
  })
}

test "an assistant who takes a critic just as they're disabled isn't left holding them" {
  in_office(office => {
    lyn = office.add_critic("Lyn", [10])
    taking = office.bo.new_call(Server.holds.take_on(lyn))
    disabling = office.pat.new_call(Server.people.set_disabled(office.bo_id, true))
    simulate(only: [], () => {
      racers = [copy disabling, copy taking]
      statuses = tasks.map_index(2, i => racers[i].send().status())
      expect statuses == [200, 200] or statuses == [200, 401]
      office.ann.send(Server.holds.take_on(lyn))
      expect office.card(lyn).holder?.name == "Ann"
    })
  })
}

test "deleting an invitation frees the critics that were waiting for that person" {
  in_office(office => {
    lyn = office.add_critic("Lyn", [10])
    office.pat.send(Server.people.withdraw(invite_cy(office, [lyn])))
    expect office.card(lyn).holder is none
  })
}

// ## Asking first

// Invites Cy, and hands them these critics. Returns Cy's id.
fn invite_cy(office: Office, critic_ids: [Text]) -> Text {
  pat = office.pat
  pat.send(Server.people.invite("Cy", "cy@example.com", :assistant))
  cy = pat.send(Server.people.list()).first_where(person => person.is_invited)?.id else never
  for critic_id in critic_ids {
    pat.send(Server.holds.hand_over(Seen.of(Holding { critic_id, holder_id: none }), cy))
  }

  cy
}

fn holders(office: Office) -> List<Text> {
  office.pat.send(Server.critics.list()).map(card => card.holder?.name else "nobody")
}

test "Disable asks first, and frees their critics only if that's accepted" {
  in_office(office => {
    ids = ["Abe", "Bea", "Cal"].map(name => office.anns_critic(name, [10]))
    office.bo.send(Server.holds.take_on(office.add_critic("Dot", [10])))
    histories = ids.map(id => office.history(id))
    tab = office.pat.open_tab("/people")
    tab.click("Disable ann@example.com")
    expect question(tab) == [
      "Disable Ann?",
      "They won't be able to sign in, and 3 critics will be freed. Enabling them won't give any back.",
    ]

    if each(false, true) { tab.press("escape") } else { tab.click("Cancel") }
    expect question(tab) == [] and office.ann.send(Server.account.me()).name == "Ann"
    expect holders(office) == ["Ann", "Ann", "Ann", "Bo"]
    expect ids.map(id => office.history(id)) == histories

    tab.click("Disable ann@example.com")
    tab.click("Disable them")
    expect office.ann.send(Server.account.me()) fails e and e.kind is :signed_out
    expect question(tab) == [] and holders(office) == ["nobody", "nobody", "nobody", "Bo"]
    tab.click("Enable ann@example.com")
    expect tab.is_visible("Disable ann@example.com")
      and holders(office).count(it => it == "Ann") == 0
  })
}

test "deleting an invitation asks first too" {
  in_office(office => {
    _ = invite_cy(office, [office.add_critic("Lyn", [10])])
    tab = office.pat.open_tab("/people")
    tab.click("Delete cy@example.com")
    expect question(tab)
      == ["Delete Cy's invitation?", "Their link will stop working, and 1 critic will be freed."]
    tab.click("Cancel")
    expect holders(office) == ["Cy"]

    tab.click("Delete cy@example.com")
    tab.click("Delete it")
    expect holders(office) == ["nobody"] and not tab.screen().contains("cy@example.com")
  })
}

// This finds the buttons by itself, so it covers any that's added later.
test "no button on Team frees a critic unasked, or frees more or fewer than it last said" {
  in_office(office => {
    _ = ["Abe", "Bea"].map(name => office.anns_critic(name, [10]))
    _ = invite_cy(office, [office.add_critic("Cal", [10])])
    dot = office.add_critic("Dot", [10])
    tab = office.pat.open_tab("/people")
    team = office.pat.send(Server.people.list())
    row = each(0..team.size)
    buttons = "main li:nth-child({row + 1}) > button"
    if tab.count(css(buttons)) == 0 { return }

    // A stray press may come with another.
    button = css("{buttons}:nth-of-type({each(1..=tab.count(css(buttons)))})")
    has_enter = each(false, true)
    tab.click(button)
    if has_enter { tab.press("enter") }
    expect holders(office) == ["Ann", "Ann", "Cy", "nobody"]
    if question(tab).is_empty() { return }

    // They get another critic while the question is open.
    untaken = Seen.of(Holding { critic_id: dot, holder_id: none })
    office.pat.send(Server.holds.hand_over(untaken, team[row].id))
    wait(3s)
    asked = question(tab).join(" ")
    tab.click(css("dialog button:last-of-type"))
    freed = holders(office).count(it => it == "nobody").with_noun("critic", "critics")
    expect asked.contains(team[row].name) and asked.contains(" {freed} will be freed")
  })
}
