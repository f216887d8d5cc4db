import calls { Edit, Seen }
import tasks
import test_tabs { css, open_tab }
import server/scenarios { TestClient, anonymous, checkpoint, start, wait }
import ./account { mailed_code, signed_in }
import ./critics
import ./helpers { Office, in_office, question }
import ./holds { Holding }
import ./main { play }
import ./people
import ./reset
import ./roles { Role }

// Returns someone whom the admin has invited, and their account's id.
pub fn invited(name: Str, role: Role = :assistant) -> (TestClient, Text) {
  (admin, since) = (signed_in("admin"), checkpoint())
  admin.send(Server.people.invite(name, "{name.lower_ascii()}@example.com", role))
  anonymous().send(Server.reset.set_password(mailed_code(name, since), "a-password"))
  (signed_in(name), id_of(admin, name))
}

fn id_of(staff: TestClient, name: Str) -> Text {
  everyone = staff.send(Server.people.list())
  copy (everyone.first_where(it => it.email == "{name.lower_ascii()}@example.com")
    else panic("not listed")).id
}

test "a publicist invites another, demotes them, and disables them" with scenarios, test_tabs {
  play(() => {
    (office, since) = (signed_in("admin").open_tab("/"), checkpoint())
    office.click("Team")
    office.type("Their name", "ann")
    office.type("Their email", "ann@example.com")
    office.type("Their role", "publicist")
    office.click("Invite")
    anonymous().send(Server.reset.set_password(mailed_code("ann", since), "a-password"))

    ann = signed_in("ann")
    expect ann.send(Server.people.list()).size == 2
    office.click("Make ann@example.com assistant")
    expect ann.send(Server.people.list()) fails e and e.kind is :forbidden
    office.click("Disable ann@example.com")
    office.click("Disable them")
    expect ann.send(Server.people.list()) fails e and e.kind is :signed_out
  })
}

test "an assistant can't invite anyone, give a role or disable an account" with scenarios {
  play(() => {
    ((ann, _), _) = (invited("ann"), invited("bo"))
    inviting = Server.people.invite("cy", "cy@example.com", :assistant)
    expect ann.send(inviting) fails e and e.kind is :forbidden
    for person in signed_in("admin").send(Server.people.list()) {
      expect ann.send(Server.people.set_role(person.id, :publicist)) fails e
        and e.kind is :forbidden
      expect ann.send(Server.people.set_disabled(person.id, true)) fails e and e.kind is :forbidden
    }
  })
}

test "a publicist can disable another, even the first, but not themselves" with scenarios {
  play(() => {
    ((ann, ann_id), first) = (invited("ann", :publicist), signed_in("admin"))
    ann.send(Server.people.set_disabled(id_of(ann, "admin"), true))
    expect first.send(Server.people.list()) fails e and e.kind is :signed_out
    expect ann.send(Server.people.set_disabled(ann_id, true)) fails e and e.kind is :forbidden
  })
}

const name_is_taken = "Someone already has that name. Add a surname or an initial."

test "the forms refuse a name that's taken, and nobody is invited" with scenarios, test_tabs {
  play(() => {
    anns_tab = invited("Ann").0.open_tab("/account")
    anns_tab.type("Your name", "publicist")
    anns_tab.click("Change name")
    expect anns_tab.is_visible(name_is_taken)

    publicist = signed_in("admin")
    tab = publicist.open_tab("/people")
    tab.type("Their name", "Ann")
    tab.type("Their email", "ann.smith@example.com")
    tab.click("Invite")
    expect tab.is_visible(name_is_taken) and publicist.send(Server.people.list()).size == 2
  })
}

test "a name is taken however it's spaced, and whichever kind of i it has" with scenarios {
  play(() => {
    (publicist, name) = (signed_in("admin"), each("J. K. Işık", "J.K. IŞIK"))
    publicist.send(Server.people.invite("J.K. Işık", "jk@example.com", :assistant))
    expect publicist.send(Server.people.invite(name, "other@example.com", :assistant)) fails e
      and e.message == name_is_taken
    expect publicist.send(Server.account.rename(Edit.of("Publicist", name))) fails e
      and e.message == name_is_taken
  })
}

test "someone who is invited again keeps their name" with scenarios {
  play(() => {
    publicist = signed_in("admin")
    for _ in 0..2 {
      publicist.send(Server.people.invite("Cy", "cy@example.com", :assistant))
    }

    expect publicist.send(Server.people.list()).map(it => Text(it.name)) == ["Publicist", "Cy"]
  })
}

test "of two people who take one name at once, just one gets it" with scenarios {
  play(() => {
    racers = ["ann", "bo"].map(name => {
      invited(name).0.new_call(Server.account.rename(Edit.of(UserName.of(name) else never, "Cy")))
    })

    simulate(only: [], () => {
      expect tasks.map_index(2, i => racers[i].send().status()).count(it => it == 200) == 1
    })
  })
}

test "a new ADMIN_EMAIL adds another publicist, under a name of their own" with scenarios {
  play(() => {
    start(["ADMIN_EMAIL=pat@example.com"])
    expect signed_in("pat").send(Server.people.list()).map(it => Text(it.name))
      == ["Publicist", "Publicist 2"]
  })
}

test "of two publicists who remove each other at once, one is left" with scenarios {
  play(() => {
    ((ann, ann_id), first) = (invited("ann", :publicist), signed_in("admin"))
    (first_id, is_disabling) = (id_of(first, "admin"), each(false, true))
    racers = [(ann, first_id), (first, ann_id)].map(
      ((caller, id)) => caller.new_call(
        if is_disabling {
          Server.people.set_disabled(id, true)
        } else {
          Server.people.set_role(id, :assistant)
        }
      )
    )

    simulate(only: [], () => {
      expect tasks.map_index(2, i => racers[i].send().status()).count(it => it == 200) == 1
    })
  })
}

// ## Freeing the critics of someone who leaves

// Invites Cy, and hands them these critics. Returns Cy's id.
fn invite_cy(office: Office, critic_ids: [Text]) -> Text {
  pat = office.pat
  pat.send(Server.people.invite("Cy", "cy@example.com", :assistant))
  cy = pat.send(Server.people.list()).first_where(person => person.is_invited)?.id else never
  for critic_id in critic_ids {
    pat.send(Server.holds.hand_over(Seen.of(Holding { critic_id, holder_id: none }), cy))
  }

  cy
}

fn holders(office: Office) -> List<Text> {
  office.pat.send(Server.critics.list()).map(card => card.holder?.name else "nobody")
}

test "deleting an invitation frees the critics that were waiting for that person" with scenarios {
  in_office(office => {
    lyn = office.add_critic("Lyn", [10])
    office.pat.send(Server.people.withdraw(invite_cy(office, [lyn])))
    expect office.card(lyn).holder is none
  })
}

test "Disable asks first, and frees their critics only if that's accepted"
    with scenarios, test_tabs {
  in_office(office => {
    ids = ["Abe", "Bea", "Cal"].map(name => office.anns_critic(name, [10]))
    office.bo.send(Server.holds.take_on(office.add_critic("Dot", [10])))
    histories = ids.map(id => office.history(id))
    tab = office.pat.open_tab("/people")
    tab.click("Disable ann@example.com")
    expect question(tab) == [
      "Disable Ann?",
      "They won't be able to sign in, and 3 critics will be freed. Enabling them won't give any back.",
    ]

    if each(false, true) { tab.press("escape") } else { tab.click("Cancel") }
    expect question(tab) == [] and office.ann.send(Server.account.me()).name == "Ann"
    expect holders(office) == ["Ann", "Ann", "Ann", "Bo"]
    expect ids.map(id => office.history(id)) == histories

    tab.click("Disable ann@example.com")
    tab.click("Disable them")
    expect office.ann.send(Server.account.me()) fails e and e.kind is :signed_out
    expect question(tab) == [] and holders(office) == ["nobody", "nobody", "nobody", "Bo"]
    tab.click("Enable ann@example.com")
    expect tab.is_visible("Disable ann@example.com")
      and holders(office).count(it => it == "Ann") == 0
  })
}

test "deleting an invitation asks first too" with scenarios, test_tabs {
  in_office(office => {
    _ = invite_cy(office, [office.add_critic("Lyn", [10])])
    tab = office.pat.open_tab("/people")
    tab.click("Delete cy@example.com")
    expect question(tab)
      == ["Delete Cy's invitation?", "Their link will stop working, and 1 critic will be freed."]
    tab.click("Cancel")
    expect holders(office) == ["Cy"]

    tab.click("Delete cy@example.com")
    tab.click("Delete it")
    expect holders(office) == ["nobody"] and not tab.screen().contains("cy@example.com")
  })
}

// This finds the buttons by itself, so it covers any that's added later.
test "no button on Team frees a critic unasked, or frees more or fewer than it last said"
    with scenarios, test_tabs {
  in_office(office => {
    _ = ["Abe", "Bea"].map(name => office.anns_critic(name, [10]))
    _ = invite_cy(office, [office.add_critic("Cal", [10])])
    dot = office.add_critic("Dot", [10])
    tab = office.pat.open_tab("/people")
    team = office.pat.send(Server.people.list())
    row = each(0..team.size)
    buttons = "main li:nth-child({row + 1}) > button"
    if tab.count(css(buttons)) == 0 { return }

    // A stray press may come with another.
    button = css("{buttons}:nth-of-type({each(1..=tab.count(css(buttons)))})")
    has_enter = each(false, true)
    tab.click(button)
    if has_enter { tab.press("enter") }
    expect holders(office) == ["Ann", "Ann", "Cy", "nobody"]
    if question(tab).is_empty() { return }

    // They get another critic while the question is open.
    untaken = Seen.of(Holding { critic_id: dot, holder_id: none })
    office.pat.send(Server.holds.hand_over(untaken, team[row].id))
    wait(3s)
    asked = question(tab).join(" ")
    tab.click(css("dialog button:last-of-type"))
    freed = holders(office).count(it => it == "nobody").with_noun("critic", "critics")
    expect asked.contains(team[row].name) and asked.contains(" {freed} will be freed")
  })
}
