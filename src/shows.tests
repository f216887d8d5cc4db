import test_tabs { css }
import server/scenarios
import ./account { joined, signed_in }
import ./helpers { august, august_at, click_all, clock, evening, in_office, set_clock, summaries }
import ./invitations
import ./main { play }
import ./state { Review }
import ./reviews
import ./critics

with scenarios, test_tabs

test "a publicist adds a show, and an assistant sees it but can't add one" {
  play(() => {
    tab = signed_in("admin").open_tab("/")
    expect tab.is_visible("No shows yet")
    tab.click("Add a show")
    tab.type("Title", "Hamlet")
    tab.type("Venue", "The Caves")
    tab.type("Running time in minutes", "0")
    tab.click("Add show")
    expect tab.is_visible("Enter a number of minutes from 1 to 600.")
    tab.type("Running time in minutes", "75")
    tab.click("Add show")

    ann = joined("ann")
    anns_tab = ann.open_tab("/")
    expect anns_tab.texts(css(".show-card hgroup > *")) == ["Hamlet", "The Caves · 75 minutes"]
    expect not anns_tab.is_visible("Add a show")
    expect ann.send(Server.shows.add(ShowDetails { title: "Lear", venue: "" })) fails e
      and e.kind is :forbidden
  })
}

test "a publicist edits a show" {
  in_office(office => {
    tab = office.pat.open_tab("/shows/{office.hamlet.id}/performances")
    tab.click("Edit show")
    tab.type("Title", "Hamlet II")
    tab.type("Venue", "")
    tab.click("Save")
    expect tab.texts(css("hgroup > *")) == ["Hamlet II", "8 Aug to 18 Aug 2027 · 60 minutes"]
  })
}

test "a show's card and its tabs count what's left, worth chasing, booked and reviewed" {
  in_office(office => {
    for (name, day) in [("Abe", 13), ("Bea", 9), ("Cal", 10), ("Dot", 14), ("Eve", 17)] {
      _ = office.add_critic(name, [day], 0)
    }

    for name in ["Fay", "Gil"] { office.hamlet.book(office.add_critic(name, [11]), 11) }
    office.hamlet.book(office.add_critic("Hal", [18]), 18)
    office.hamlet.cancel(18)
    ida = office.hamlet.seen(office.add_critic("Ida", [9]))
    office.pat.send(Server.reviews.record(ida, evening(8), Review { published: august(9) }))

    tab = office.bo.open_tab("/")
    expect tab.is_visible("The Caves · 8 Aug to 17 Aug 2027 · 60 minutes")
    expect tab.texts(css(".figures dd")) == ["8", "4", "2", "1"]
    expect tab.is_visible("1 critic to tell of a cancellation")
    expect tab.texts(css("ol .badge")) == ["7", "6", "3"].map(value => "{value} left to sell")
    expect tab.texts(css("ol li"))[0].starts_with("Bea")
    tab.click("Open the call list")
    expect tab.texts(css(".sections .badge")) == ["4", "2", "1", "8"]
    expect tab.attribute("Call list", "aria-current") == "page"
  })
}

test "each show has its own standing with a critic, and one that's over is listed last" {
  in_office(office => {
    lyn = office.add_critic("Lyn", [10, 17, 20], 1)
    _ = office.add_show("Lear", [20, 21, 22, 23], clock(12, 0))
    office.hamlet.book(lyn, 10)
    expect summaries(office.bo.open_tab("/critics/{lyn}"))
      == ["2 left to sell · chase until Fri 20 Aug, 12:00", "Booked for Tue 10 Aug, 19:30"]

    set_clock(august_at(19, 10))
    expect signed_in("bo").open_tab("/").texts(css("h2")) == ["Lear", "Hamlet"]
  })
}

test "a publicist deletes a show, but only once nobody is booked for it" {
  in_office(office => {
    lyn = office.add_critic("Lyn", [10])
    office.hamlet.book(lyn, 10)
    expect office.pat.send(Server.shows.delete(office.hamlet.id, Seen.of("Hamlet"))) fails e
      and e.message == "This show has bookings or reviews, so it can't be deleted."

    office.hamlet.cancel(10)
    office.pat.send(Server.invitations.reopen(office.hamlet.seen(lyn, :bumped(evening(10)))))
    tab = office.pat.open_tab("/shows/{office.hamlet.id}")
    click_all(tab, ["Edit show", "Delete", "Delete for good"])
    expect tab.address() == "/" and tab.is_visible("No shows yet")
    expect office.pat.send(Server.critics.season()).show_days.is_empty()
    expect office.bo.open_tab("/shows/{office.hamlet.id}").is_visible("That show has been deleted.")
  })
}
