import calls { Edit, ExportCall }
import tasks
import test_tabs { css }
import server/scenarios { anonymous, kill, start, wait }
import ./depots
import ./main { play }
import ./people { invited }
import ./runs
import ./scene { Company, date, move_clock_to, three_depots }
import ./trailers

with scenarios

const entries = ".changes tbody tr:has(small)"

test "a warning that's edited away leaves the old date, and who changed it" with test_tabs {
  play(() => {
    move_clock_to("2027-01-09")
    firm = three_depots()
    address = "/fleet/{firm.add_trailer_due("L", "Osaka", "Tokyo", "2027-01-10")}"
    office = firm.manager.open_tab(address)
    expect office.is_visible("1 day late")
    office.click("Edit")
    office.type("Inspection date", "2028-01-10")
    office.click("Save")
    expect office.is_visible("364 days to spare")

    tab = firm.dispatcher("ann", "Osaka").open_tab(address)
    expect tab.texts(css(entries)) == [
      "Jan 9, 2027, 6:00 PM by Fleet manager Edited Inspection date: Jan 10, 2027 → Jan 10, 2028",
    ]
  })
}

fn editing(firm: Company, number: Str, make_edit: fn(edit Details)) -> ExportCall<Details> {
  trailer = firm.outlook(number).trailer
  var details = copy trailer.details
  make_edit(edit details)
  Server.trailers.update(trailer.id, Edit.of(trailer.details, details))
}

test "each save has one entry, which outlasts a restart, and nothing else has any" with test_tabs {
  play(() => {
    move_clock_to("2027-01-09")
    firm = three_depots()
    (manager, nagoya) = (firm.manager, firm.depot("Nagoya"))
    address = "/fleet/{firm.add_trailer_due("L", "Osaka", "Tokyo", "2027-01-10")}"
    (ann, (mia, _)) = (firm.dispatcher("ann", "Nagoya"), invited("mia", :manager))
    tab = ann.open_tab(address)
    expect tab.is_visible("No changes have been recorded yet.")

    _ = manager.send(editing(firm, "L", it => { it.inspection = date("2028-01-10") }))
    wait(1m)
    _ = manager.send(editing(firm, "L", it => { (it.number, it.home) = ("M", nagoya) }))
    mia.send(Server.trailers.correct_place(firm.seen("M"), nagoya))
    manager.send(Server.trailers.record_inspection(firm.seen("M"), date("2027-04-09")))
    wanted: List<Text> = [
      "Jan 9, 2027, 6:01 PM by Fleet manager Inspected Inspection date: Jan 10, 2028 → Apr 9, 2027",
      "Jan 9, 2027, 6:01 PM by mia Corrected Standing at: Osaka → Nagoya",
      "Jan 9, 2027, 6:01 PM by Fleet manager Edited Number: L → M Home workshop: Tokyo → Nagoya",
      "Jan 9, 2027, 6:00 PM by Fleet manager Edited Inspection date: Jan 10, 2027 → Jan 10, 2028",
    ]

    wait(3s)
    expect tab.texts(css(entries)) == wanted
    kill()
    start([])
    tab.reload()
    expect tab.texts(css(entries)) == wanted

    _ = manager.send(editing(firm, "M", _ => {}))
    manager.send(Server.trailers.correct_place(firm.seen("M"), nagoya))
    expect manager.send(
      Server.trailers.record_inspection(firm.seen("M"), date("2027-01-09"))
    ) fails e and e.message == "Choose a day after today."
    expect ann.send(editing(firm, "M", it => { it.inspection = date("2029-01-01") })) fails e
      and e.kind is :forbidden
    ann.send(firm.load("M", "Osaka"))
    firm.dispatcher("bo", "Osaka").send(Server.runs.end(firm.run_of("M"), :arrived))
    tab.reload()
    expect tab.is_visible("At Osaka") and tab.texts(css(entries)) == wanted
  })
}

test "an inspection has one entry, even if it changes nothing or is sent again" with test_tabs {
  play(() => {
    move_clock_to("2027-01-09")
    firm = three_depots()
    tab = firm.manager.open_tab(
      "/fleet/{firm.add_trailer_due("A", "Tokyo", "Tokyo", "2027-04-09")}"
    )
    for is_second in [false, true] {
      tab.click("Record inspection")
      tab.type("Next inspection", "2027-04-09")
      if is_second { tab.set_network(each(:lost_reply(1), :repeat(5s))) }
      tab.click("Save")
      wait(45s)
    }

    expect tab.texts(css("{entries} .badge")) == ["Inspected", "Inspected"]
    expect tab.count(css(".differences", text: "The next date stayed the same.")) == 2
  })
}

test "entries follow a depot's name, and outlast its closing and their author's leaving" {
  play(() => {
    move_clock_to("2027-01-09")
    firm = three_depots()
    id = firm.add_trailer_due("A", "Osaka", "Osaka", "2027-04-09")
    (tokyo, (mia, mia_id)) = (firm.depot("Tokyo"), invited("mia", :manager))
    mia.send(Server.trailers.correct_place(firm.seen("A"), tokyo))
    _ = mia.send(editing(firm, "A", it => { it.home = tokyo }))
    firm.manager.send(Server.people.set_disabled(mia_id, true))
    firm.manager.send(firm.closing("Osaka"))
    _ = firm.manager.send(Server.depots.rename(tokyo, Edit.of("Tokyo", "Edo")))

    logged = firm.manager.send(Server.changes.of_trailer(id))
    expect logged.map(it => it.made.by) == ["mia", "mia"]
    expect logged.flat_map(it => it.differences) == [:home("Osaka", "Edo"), :place("Osaka", "Edo")]
    expect anonymous().send(Server.changes.of_trailer(id)) fails e and e.kind is :signed_out
  })
}

test "of managers who edit one trailer at once, just the one who succeeds has an entry" {
  play(() => {
    move_clock_to("2027-01-09")
    firm = three_depots()
    id = firm.add_trailer_due("A", "Tokyo", "Tokyo", "2027-04-09")
    names = ["mia", "ned", "oz"]
    managers = names.map(name => invited(name, :manager).0)
    edits = names.map(name => editing(firm, "A", it => { it.number = name }))
    replies = simulate(only: [], () => tasks.map_index(3, i => managers[i].post_call(edits[i])))
    expect replies.count(it => it.status() == 200) == 1
    winner = names[replies.find_where(it => it.status() == 200) else panic("one has succeeded")]
    logged = firm.manager.send(Server.changes.of_trailer(id))
    expect logged.map(it => (it.made.by, it.differences)) == [(winner, [:number("A", winner)])]
  })
}

test "a long list of changes goes on over the page" with test_tabs {
  play(() => {
    move_clock_to("2027-01-09")
    firm = three_depots()
    id = firm.add_trailer_due("0", "Tokyo", "Tokyo", "2027-04-09")
    for number in 0..27 {
      _ = firm.manager.send(editing(firm, "{number}", it => { it.number = "{number + 1}" }))
    }

    tab = firm.manager.open_tab("/fleet/{id}")
    expect tab.texts(css(".differences"))
      == List<Text>.filled_by(25, i => "Number: {26 - i} → {27 - i}")
    tab.click("Next page")
    expect tab.texts(css(".differences")) == ["Number: 1 → 2", "Number: 0 → 1"]
    tab.type("Rows per page", "50")
    expect tab.count(css(".differences")) == 27 and tab.is_visible("Rows per page")
  })
}

test "the changes' heading has room above it, on a phone too" with test_tabs {
  play(() => {
    move_clock_to("2027-01-09")
    firm = three_depots()
    id = firm.add_trailer_due("A", "Tokyo", "Tokyo", "2027-04-09")
    tab = firm.manager.open_tab("/fleet/{id}")
    for width in [1280, 390] {
      tab.resize(width, 800)
      facts = tab.bounding_box(css(".stats"))
      expect tab.bounding_box(css("h2", text: "Its changes")).y - facts.y - facts.height >= 32.0
    }
  })
}
