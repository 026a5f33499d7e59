// Sending a kept trailer on another run than its load's: the warning, and the refusal without it.
import calls { Edit }
import test_tabs { BrowserTab, css }
import server/scenarios { TestClient, wait }
import ./depots
import ./main { play }
import ./records { Details }
import ./runs
import ./scene { Company, four_depots, j_and_k }
import ./trailers

with scenarios, test_tabs

// ## From a screen that has caught up

const kept_for_rice = "J is kept for the load to Osaka on Mar 3 (rice). Sending it ends that."

test "a kept trailer goes on any other run, once the dialog has said which load it's kept for" {
  set_time_limit(2m)
  play(() => {
    firm = j_and_k()
    ann = firm.dispatcher("ann", "Nagoya")
    ann.send(firm.keeping(firm.book_at_nagoya(ann, "rice", 3), "J"))
    (path, presses, accept): (Text, List<Text>, Text) = each(
      ("/", ["To Tokyo", "Send J"], "Record departure"),
      ("/", ["To Tokyo", "Send J", "Send it empty"], "Record departure"),
      ("/fleet/{firm.id("J")}", ["Send J home"], "Record special trip"),
    )
    tab = ann.open_tab(path)
    for target in presses { tab.click(target) }

    expect tab.has_text(css("dialog"), kept_for_rice)
    tab.click(accept)
    expect firm.loads_at("Nagoya") == ["Mar 3 To Osaka rice K In the yard"]
    ann.send(Server.runs.end(firm.run_of("J"), :canceled))
    expect firm.loads_at("Nagoya") == ["Mar 3 To Osaka rice J In the yard"]
  })
}

test "a booked load's dialog warns of a trailer that's kept for another load while it's open" {
  play(() => {
    firm = j_and_k()
    ann = firm.dispatcher("ann", "Nagoya")
    rice = firm.book_at_nagoya(ann, "rice", 3)
    firm.book_at_nagoya(ann, "tea", 1)
    tab = ann.open_tab("/")
    tab.click("Send the load to Osaka on Mar 1 (tea)")
    expect not tab.has_text(css("dialog"), "kept")
    ann.send(firm.keeping(rice, "J"))
    wait(5s)
    expect tab.has_text(css("dialog"), kept_for_rice)
    tab.click("Record departure")
    expect firm.logged() == ["J to Osaka: tea"]
    expect firm.loads_at("Nagoya") == ["Mar 3 To Osaka rice K In the yard"]
  })
}

test "a special trip's question is withdrawn if its trailer is kept meanwhile, and then says so" {
  set_time_limit(2m)
  play(() => {
    firm = four_depots()
    firm.add_trailer("J", "Nagoya", "Tokyo", 3)
    ann = firm.dispatcher("ann", "Nagoya")
    rice = firm.book_at_nagoya(ann, "rice", 3)
    tab = ann.open_tab(each("/", "/highway"))
    tab.click("Send J home")
    ann.send(firm.keeping(rice, "J"))
    wait(5s)
    expect not tab.is_visible("Record special trip")
    tab.click("Send J home")
    expect tab.has_text(css("dialog"), kept_for_rice)
  })
}

test "a keeping's warning follows a new number and depot name, and the first press still sends" {
  play(() => {
    firm = j_and_k()
    ann = firm.dispatcher("ann", "Nagoya")
    ann.send(firm.keeping(firm.book_at_nagoya(ann, "rice", 3), "K"))
    was = firm.seen("K").value
    renumbered = Edit.of(was.details, Details { ..was.details, number: "K2" })
    _ = firm.manager.send(Server.trailers.update(was.id, renumbered))
    _ = firm.manager.send(Server.depots.rename(firm.depot("Osaka"), Edit.of("Osaka", "Namba")))
    tab = ann.open_tab("/")
    tab.click("To Tokyo")
    tab.click("Send K2")
    expect tab.is_visible("K2 is kept for the load to Namba on Mar 3 (rice). Sending it ends that.")
    tab.click("Record departure")
    expect firm.logged() == ["K2 to Tokyo: "] and firm.kept().is_empty()
  })
}

// ## From a screen that's behind

// Ann sends K just as Bo keeps it. They both work at Nagoya, where K is the only trailer.
data Nagoya { firm: Company, ann: TestClient, bo: TestClient, rice: Text }

fn nagoya() -> Nagoya {
  firm = four_depots()
  firm.add_trailer("K", "Nagoya", "Osaka", 20)
  (ann, bo) = (firm.dispatcher("ann", "Nagoya"), firm.dispatcher("bo", "Nagoya"))
  Nagoya { firm, ann, bo, rice: firm.book_at_nagoya(bo, "rice", 9) }
}

const refusal = "K has just been kept for a load to Osaka, so it wasn't sent."
const warning = "K is kept for the load to Osaka on Mar 9 (rice). Sending it ends that."

test "a trailer that has just been kept doesn't leave until the dialog has said so" {
  play(() => {
    Nagoya { firm, ann, bo, rice } = nagoya()
    tab = ann.open_tab("/")
    tab.click("To Tokyo")
    tab.click("Send K")
    bo.send(firm.keeping(rice, "K"))
    tab.click("Record departure")
    expect firm.logged().is_empty() and firm.kept() == ["K for rice"]
    expect firm.outlook("K").trailer.place == :standing(firm.depot("Nagoya"))
    expect tab.is_visible(refusal)
    wait(5s)
    expect tab.has_text(css("dialog"), warning)
    tab.click("Record departure")
    expect firm.logged() == ["K to Tokyo: "] and firm.kept().is_empty()
  })
}

type Way = load | empty_run | special_trip | booked_load | planned_empty_run

// Opens Ann's question, and returns her tab, the button that answers it, and the run to expect.
fn ask(firm: Company, ann: TestClient, way: Way) -> (BrowserTab, Text, Text) {
  (path, presses, accept, run): (Text, List<Text>, Text, Text) = match way {
    :load => ("/", ["To Tokyo", "Send K"], "Record departure", "K to Tokyo: ")
    :empty_run => ("/", ["To Tokyo", "Send K", "Send it empty"], "Record departure", "K to Tokyo: ")
    :special_trip =>
      ("/fleet/{firm.id("K")}", ["Send K home"], "Record special trip", "K to Osaka: ")
    :booked_load =>
      ("/", ["Send the load to Tokyo on Mar 1 (tea)"], "Record departure", "K to Tokyo: tea")
    :planned_empty_run => ("/", ["Send K empty"], "Record empty run", "K to Osaka: ")
  }

  tab = ann.open_tab(path)
  for target in presses { tab.click(target) }

  (tab, accept, run)
}

// K is kept for `shown` as Ann's question opens, and for `now` as she answers it.
fn send_behind(way: Way, shown: Text?, now: Text?, leaves: Bool) {
  Nagoya { firm, ann, bo, rice } = nagoya()
  var loads = Map<Text, Text>()
  loads["rice"] = rice
  loads["beer"] = firm.book_at_nagoya(bo, "beer", 5)
  if way is :planned_empty_run {
    _ = firm.dispatcher("cy", "Osaka").send(firm.booking("Osaka", "Tokyo", 3))
  } else {
    loads["tea"] = bo.send(firm.booking("Nagoya", "Tokyo", 1, cargo: "tea"))
  }

  if shown is some(cargo) { bo.send(firm.keeping(loads[cargo], "K")) }
  (tab, accept, run) = ask(firm, ann, way)
  if shown is some(cargo) { bo.send(firm.letting_go(loads[cargo], "K")) }
  if now is some(cargo) { bo.send(firm.keeping(loads[cargo], "K")) }
  tab.click(accept)
  if leaves {
    expect firm.logged() == [run] and firm.kept().is_empty()
  } else {
    expect firm.logged().is_empty() and firm.outlook("K").kept_for?.cargo == now
    wait(3s)  // She's still told once her page has caught up, and has withdrawn the question.
    expect tab.has_text(css("body"), "K has just been kept for a load to")
  }
}

test "however it's sent, a trailer that was kept unseen stays, and its sender is told" {
  set_time_limit(2m)
  play(() => send_behind(each(Way.all), none, "rice", false))
}

test "a trailer that was shown kept leaves, unless it has since been kept for another load" {
  set_time_limit(2m)
  play(() => {
    way = each(Way.all.filter(it => it is not :planned_empty_run))  // That offers none that's kept.
    (now, leaves) = each<(Text?, Bool)>((none, true), ("rice", true), ("beer", false))
    send_behind(way, "rice", now, leaves)
  })
}

test "being kept for a booked load doesn't stop that load, though it stops any other run there" {
  set_time_limit(2m)
  play(() => {
    way = each(Way.booked_load, Way.load)
    send_behind(way, each<Text?>(none, "rice"), "tea", way is :booked_load)
  })
}

test "a departure that's held up until its trailer is kept is refused, though the page has heard" {
  set_time_limit(2m)
  play(() => {
    Nagoya { firm, ann, bo, rice } = nagoya()
    _ = firm.dispatcher("cy", "Osaka").send(firm.booking("Osaka", "Tokyo", 3))
    (tab, accept, _) = ask(firm, ann, each(Way.load, Way.special_trip, Way.planned_empty_run))
    tab.set_network(:late_request(5s))
    tab.click(accept)
    bo.send(firm.keeping(rice, "K"))
    wait(7s)
    expect firm.logged().is_empty() and firm.kept() == ["K for rice"]
    expect tab.is_visible(refusal)
  })
}

test "once an unseen keeping has refused a departure, each question warns of it, and then sends" {
  set_time_limit(2m)
  play(() => {
    Nagoya { firm, ann, bo, rice } = nagoya()
    _ = bo.send(firm.booking("Nagoya", "Tokyo", 1, cargo: "tea"))
    way = each(Way.empty_run, Way.special_trip, Way.booked_load)
    (tab, accept, run) = ask(firm, ann, way)
    bo.send(firm.keeping(rice, "K"))
    tab.click(accept)
    expect firm.logged().is_empty()
    wait(5s)
    if way is :special_trip { tab.click("Send K home") }
    expect tab.has_text(css("dialog"), warning)
    tab.click(accept)
    expect firm.logged() == [run]
  })
}

test "a dialog warns of a keeping even if the board behind it has turned to another depot" {
  play(() => {
    Nagoya { firm, ann, bo, rice } = nagoya()
    tab = ann.open_tab("/")
    tab.click("To Tokyo")
    tab.set_network(:offline)
    tab.click(each("To Osaka", "To Tokyo"))
    tab.click("Send K")
    bo.send(firm.keeping(rice, "K"))
    tab.set_network(:ok)
    wait(15s)
    expect tab.has_text(css("dialog"), warning)
    tab.click("Record departure")
    expect firm.logged() == ["K to Tokyo: "]
  })
}
