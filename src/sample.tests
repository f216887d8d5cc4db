import test_tabs { css }
import server/scenarios
import ./account { signed_in }
import ./main { play }

test "a publicist loads the sample into an empty office, once" with scenarios, test_tabs {
  play(() => {
    publicist = signed_in("admin")
    tab = publicist.open_tab("/")
    tab.click("Try it with a sample show")
    expect tab.texts(css(".value strong")) == ["16", "16", "14", "12", "11", "6", "6", "0", "0"]
    expect publicist.send(Server.sample.load()) fails e and e.message.contains("can only be loaded")
  })
}
