import test_tabs { css }
import server/scenarios
import ./account { signed_in }
import ./main { play }
import ./people { invited }

test "only a manager loads the sample, and only on an empty highway" with scenarios, test_tabs {
  play(() => {
    expect invited("ann").0.send(Server.sample.load()) fails e and e.kind is :forbidden
    manager = signed_in("admin")
    tab = manager.open_tab("/")
    tab.click("Or try a sample fleet")
    tab.click("Load the sample")
    expect tab.texts(css(".stats dd")) == ["7", "24", "0", "3", "1"]
    expect manager.send(Server.sample.load()) fails e and e.kind is :invalid
  })
}
