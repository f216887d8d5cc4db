import test_tabs { css }
import server/scenarios
import ./account { joined, signed_in }
import ./helpers { in_office }
import ./main { play }

with scenarios, test_tabs

test "a publicist adds a show, and an assistant sees it but can't add one" {
  play(() => {
    tab = signed_in("admin").open_tab("/")
    expect tab.is_visible("No shows yet")
    tab.click("Add a show")
    tab.type("Title", "Hamlet")
    tab.type("Venue", "The Caves")
    tab.type("Running time in minutes", "0")
    tab.click("Add show")
    expect tab.is_visible("Enter a number of minutes from 1 to 600.")
    tab.type("Running time in minutes", "75")
    tab.click("Add show")

    ann = joined("ann")
    anns_tab = ann.open_tab("/")
    expect anns_tab.texts(css(".show-card hgroup > *")) == ["Hamlet", "The Caves · 75 minutes"]
    expect not anns_tab.is_visible("Add a show")
    expect ann.send(Server.shows.add(ShowDetails { title: "Lear", venue: "" })) fails e
      and e.kind is :forbidden
  })
}

test "a publicist edits a show" {
  in_office(office => {
    tab = office.pat.open_tab("/shows/{office.show_id}/performances")
    tab.click("Edit show")
    tab.type("Title", "Hamlet II")
    tab.type("Venue", "")
    tab.click("Save")
    expect tab.texts(css("hgroup > *")) == ["Hamlet II", "60 minutes"]
  })
}
