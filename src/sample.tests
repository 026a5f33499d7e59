import test_tabs { css }
import server/scenarios
import ./account { signed_in }
import ./main { play }
import ./people { invited }

test "only a manager loads the sample, and only on an empty highway" with scenarios, test_tabs {
  play(() => {
    expect invited("ann").0.send(Server.sample.load()) fails e and e.kind is :forbidden
    manager = signed_in("admin")
    tab = manager.open_tab("/")
    tab.click("Or try a sample fleet")
    tab.click("Load the sample")
    expect tab.texts(css(".stats dd")) == ["7", "24", "0", "3", "1"]
    expect manager.send(Server.sample.load()) fails e and e.kind is :invalid
  })
}

test "README.md's first load goes as it says" with scenarios, test_tabs {
  play(() => {
    tab = signed_in("admin").open_tab("/")
    for target in [
      "Or try a sample fleet",
      "Load the sample",
      "Nagoya",
      "Take this desk",
      "To Tokyo",
    ] {
      tab.click(target)
    }

    expect tab.texts(css(".suggested li:first-child :is(.plate, .words)"))
      == ["TR-102", "Gets home Due at Tokyo on Mar 3"]
    tab.click("Send TR-102")
    tab.click("Record departure")
    expect tab.is_visible("Sent from here") and tab.texts(css(".outbound .plate")) == ["TR-102"]
    tab.click("Log")
    expect tab.texts(css("tbody .plate")) == ["TR-102"]
  })
}
