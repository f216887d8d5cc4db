import test_tabs { css }
import server/scenarios
import ./account { signed_in }
import ./helpers { august_at, click_all, outline, set_clock }
import ./main { play }

test "a publicist loads the sample into an empty office, once" with scenarios, test_tabs {
  play(() => {
    publicist = signed_in("admin")
    tab = publicist.open_tab("/")
    tab.click("Try it with a sample show")
    expect tab.texts(css(".value strong")) == ["16", "16", "14", "12", "11", "6", "6", "0", "0"]
    expect publicist.send(Server.sample.load()) fails e and e.message.contains("can only be loaded")
  })
}

test "README.md's example runs as shown, before or after that day's show"
    with scenarios, test_tabs {
  play(() => {
    set_clock(august_at(9, each(10, 22)))
    tab = signed_in("admin").open_tab("/")
    tab.click("Try it with a sample show")
    expect outline(tab)[0] == "Morag Sinclair" and tab.texts(css(".value strong"))[0] == "16"
    expect tab.texts(css(".timing strong"))[0] == "Chase until Sat 21 Aug, 19:40"
    tab.click("Take Morag Sinclair")
    expect tab.is_visible("You") and tab.is_visible("07700 900100")
    click_all(tab, ["Book Morag Sinclair", "Book Tue 10 Aug, 19:40"])
    expect not outline(tab).has("Morag Sinclair")
    tab.click("Bookings")
    expect tab.texts(css("main :is(h2, h3)")) == ["Coming", "Morag Sinclair"]
    expect tab.is_visible("16 left to sell")
  })
}
