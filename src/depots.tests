import test_tabs { css }
import server/scenarios { wait }
import ./account { signed_in }
import ./main { play }
import ./people { invited }
import ./records { Details }
import ./run_log
import ./runs
import ./scene { Company, company, march }
import ./trailers

with scenarios

test "a manager lists depots in order, and can't use a name twice" with test_tabs {
  play(() => {
    tab = signed_in("admin").open_tab("/depots")
    for name in ["Tokyo", "Nagoya", " ＴＯＫＹＯ"] {
      tab.type("New depot", name)
      tab.click("Add depot")
    }

    expect tab.is_visible("There's already a depot with that name.")
    expect tab.texts(css(".sign")) == ["Tokyo", "Nagoya"]
  })
}

test "a manager renames, moves and closes depots" with test_tabs {
  play(() => {
    manager = signed_in("admin")
    ids = ["Edo", "Osaka", "Nagoya"].map(name => manager.send(Server.depots.add(name)))
    tab = manager.open_tab("/depots")
    tab.click("Rename Edo")
    tab.type("Name", "osaka")
    tab.click("Save")
    expect tab.is_visible("There's already a depot with that name.")
    tab.type("Name", "Tokyo")
    tab.click("Save")

    manager.send(Server.depots.move(ids[0], none))
    manager.send(Server.depots.move(ids[2], ids[1]))
    wait(3s)
    expect tab.texts(css(".sign")) == ["Nagoya", "Osaka", "Tokyo"]

    tab.click("Move Tokyo")
    tab.press("up")
    tab.press("enter")
    tab.click("Close Nagoya")
    tab.click("Close depot")
    tab.reload()
    expect tab.texts(css(".sign")) == ["Tokyo", "Osaka"]
    expect manager.send(Server.depots.move(ids[0], ids[2])) fails e and e.kind is :not_found
  })
}

const shorter_road =
  "Trips past it will count a day shorter, so trailers may drop off the special trips."

test "the question before closing a depot between two others warns of the shorter road"
    with test_tabs {
  play(() => {
    tab = company(highway: ["Tokyo", "Nagoya", "Osaka"]).manager.open_tab("/depots")
    name = each("Tokyo", "Nagoya", "Osaka")
    tab.click("Close {name}")
    expect tab.has_text(css("dialog"), "anyone who works there will have no depot.")
    expect tab.has_text(css("dialog"), shorter_road) == (name == "Nagoya")
  })
}

test "no closing shortens a trip unless its question said so, even on a screen that's behind"
    with test_tabs {
  set_time_limit(2m)
  play(() => {
    firm = company(highway: ["Tokyo", "Nagoya", "Osaka"])
    (tab, name) = (firm.manager.open_tab("/depots"), each("Tokyo", "Nagoya", "Osaka"))
    tab.click("Close {name}")
    was_warned = tab.has_text(css("dialog"), shorter_road)

    // A colleague changes the highway while the question is open.
    news = each(0..3)
    if news == 1 { _ = firm.manager.send(Server.depots.add("Kobe")) }
    if news == 2 {
      firm.manager.send(Server.depots.move(firm.depot("Osaka"), firm.depot("Tokyo")))
    }

    wait(each(0s, 5s))

    before = firm.manager.send(Server.depots.list()).map(it => it.id)
    tab.click("Close depot")
    after = firm.manager.send(Server.depots.list()).map(it => it.id)
    is_shorter =
      after.size < before.size and after[0] == before[0] and after.last() == before.last()
    expect was_warned or not is_shorter
    if news == 0 { expect after.size == 2 and was_warned == is_shorter }
  })
}

test "a depot that was renamed, if only in its capitals, isn't closed from a screen that's behind" {
  play(() => {
    firm = company()
    closing = firm.closing("Osaka")
    _ = firm.manager.send(Server.depots.rename(firm.depot("Osaka"), Edit.of("Osaka", "OSAKA")))
    expect firm.manager.send(closing) fails e and e.code == "changed_elsewhere"
  })
}

test "closing a depot keeps its name in the log, frees that name, and leaves other desks alone" {
  play(() => {
    firm = company()
    ann = firm.dispatcher("ann", "Tokyo")
    firm.add_trailer("T-1", "Tokyo", "Osaka", 20)
    ann.send(firm.load("T-1", "Nagoya"))
    ann.send(Server.runs.end(firm.run_of("T-1"), :canceled))
    firm.manager.send(firm.closing("Nagoya"))
    expect ann.send(Server.run_log.page(none, none)).runs.map(it => it.to) == ["Nagoya"]
    expect ann.send(Server.account.me()).desk == firm.depot("Tokyo")
    expect firm.manager.send(Server.depots.add("Nagoya")) != firm.depot("Nagoya")
  })
}

test "nothing can be put at a depot that has closed" {
  play(() => {
    (firm, (_, ann_id)) = (company(), invited("ann"))
    firm.add_trailer("T-1", "Tokyo", "Osaka", 20)
    firm.manager.send(firm.closing("Nagoya"))
    (nagoya, tokyo) = (firm.depot("Nagoya"), firm.depot("Tokyo"))
    for (home, at) in [(nagoya, tokyo), (tokyo, nagoya)] {
      adding = Server.trailers.add(Details { number: "T-2", home, inspection: march(20) }, at)
      expect firm.manager.send(adding) fails e and e.kind is :not_found
    }

    for call in [
      Server.trailers.correct_place(firm.seen("T-1"), nagoya),
      Server.people.set_desk(ann_id, nagoya),
    ] {
      expect firm.manager.send(call) fails e and e.kind is :not_found
    }
  })
}
