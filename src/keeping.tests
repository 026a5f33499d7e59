// Keeping a trailer, letting it go, and what ends a keeping. How the plan works around one is in
// plan.tests, and sending one on another run is in kept_departures.tests.
import calls { Edit }
import tasks
import test_tabs { BrowserTab, css }
import server/scenarios { anonymous, kill, start, wait }
import ./bookings
import ./changes
import ./main { play }
import ./records { Details }
import ./runs
import ./scene { four_depots, j_and_k, march }
import ./trailers

with scenarios

// ## Calling the server, as anyone could

test "a trailer is kept, replaced and let go, and none of that makes an entry" {
  play(() => {
    firm = j_and_k()
    (ann, bo) = (firm.dispatcher("ann", "Nagoya"), firm.dispatcher("bo", "Nagoya"))
    rice = firm.book_at_nagoya(ann, "rice", 1)
    expect firm.kept().is_empty()
    ann.send(firm.keeping(rice, "K"))
    ann.send(firm.keeping(rice, "K", in_place_of: "K"))
    kill()
    start([])
    expect firm.kept() == ["K for rice"]
    bo.send(firm.keeping(rice, "J", in_place_of: "K"))
    expect firm.kept() == ["J for rice"]
    ann.send(firm.letting_go(rice, "J"))
    expect firm.kept().is_empty()
    for number in ["J", "K"] {
      expect ann.send(Server.changes.of_trailer(firm.id(number))).is_empty()
    }
  })
}

test "only a dispatcher at a load's own depot keeps a trailer for it, or lets it go" {
  play(() => {
    firm = j_and_k()
    firm.add_trailer("Theirs", "Tokyo", "Osaka", 20)
    ann = firm.dispatcher("ann", "Nagoya")
    (rice, tea) = (firm.book_at_nagoya(ann, "rice", 1), firm.book_at_nagoya(ann, "tea", 1))
    ann.send(firm.keeping(rice, "K"))
    outsiders = [firm.dispatcher("bo", "Tokyo"), firm.dispatcher("cy", "Osaka"), copy firm.manager]
    for call in [firm.keeping(tea, "J"), firm.keeping(tea, "Theirs"), firm.letting_go(rice, "K")] {
      for other in outsiders {
        expect other.send(call) fails e
          and e.kind is :forbidden
          and e.message
            == "Only a dispatcher at Nagoya can keep a trailer for this load, or let it go."
      }

      expect anonymous().send(call) fails e and e.kind is :signed_out
    }

    expect firm.kept() == ["K for rice"]
  })
}

test "only a free trailer in the yard is kept, for a load that waits, and a refusal changes nothing" {
  play(() => {
    firm = j_and_k()
    firm.add_trailer("Away", "Tokyo", "Osaka", 20)
    for number in ["Gone", "Free"] { firm.add_trailer(number, "Nagoya", "Osaka", 20) }
    ann = firm.dispatcher("ann", "Nagoya")
    ids = ["rice", "tea", "beer", "salt"].map(cargo => firm.book_at_nagoya(ann, cargo, 1))
    ann.send(firm.keeping(ids[0], "J"))
    ann.send(firm.keeping(ids[1], "K"))
    ann.send(firm.booked_load(ids[2], "Gone"))
    ann.send(Server.bookings.cancel(ids[3]))
    stale = "This load's kept trailer has just changed. Check it, and try again."
    for (call, message) in [
      (firm.keeping(ids[0], "K", in_place_of: "J"), "K is already kept for another load."),
      (firm.keeping(ids[0], "Away", in_place_of: "J"), "Away isn't in the yard at Nagoya."),
      (firm.keeping(ids[0], "Gone", in_place_of: "J"), "Gone has already left for Osaka."),
      (firm.keeping(ids[2], "Free"), "That load has already left on Gone."),
      (firm.keeping(ids[3], "Free"), "That load has been canceled."),
      (firm.keeping("none such", "Free"), "There's no such load."),
      (firm.keeping(ids[0], "Free"), stale),
      (firm.letting_go(ids[0], "K"), stale),
    ] {
      expect ann.send(call) fails e and e.message == message
    }

    expect firm.kept() == ["J for rice", "K for tea"]
  })
}

test "a keeping ends when its trailer leaves or its load is sent, and a canceled run doesn't undo that" {
  play(() => {
    firm = j_and_k()
    for number in ["Other", "Free"] { firm.add_trailer(number, "Nagoya", "Osaka", 20) }
    ann = firm.dispatcher("ann", "Nagoya")
    ids = ["rice", "tea", "beer"].map(cargo => firm.book_at_nagoya(ann, cargo, 1))
    ann.send(firm.keeping(ids[0], "J"))
    ann.send(firm.keeping(ids[1], "Other"))
    for (departure, number) in [
      (firm.load("J", "Tokyo"), "J"),
      (firm.empty_run("J", "Tokyo"), "J"),
      (firm.special_trip("J"), "J"),
      (firm.booked_load(ids[0], "J"), "J"),
      (firm.booked_load(ids[2], "J"), "J"),
      (firm.booked_load(ids[0], "Free"), "Free"),
    ] {
      expect firm.kept() == ["J for rice", "Other for tea"]
      ann.send(departure)
      expect firm.kept() == ["Other for tea"]
      ann.send(Server.runs.end(firm.run_of(number), :canceled))
      expect firm.kept() == ["Other for tea"]
      ann.send(firm.keeping(ids[0], "J"))
    }

    // One run can end two keepings.
    ann.send(firm.booked_load(ids[0], "Other"))
    expect firm.kept().is_empty()
  })
}

test "a keeping ends if its load is canceled, or its trailer is removed or found to be elsewhere" {
  play(() => {
    firm = j_and_k()
    ann = firm.dispatcher("ann", "Nagoya")
    (rice, tea) = (firm.book_at_nagoya(ann, "rice", 1), firm.book_at_nagoya(ann, "tea", 1))
    ann.send(firm.keeping(rice, "J"))
    ann.send(firm.keeping(tea, "K"))
    (user, ending) = each(
      (ann, Server.bookings.cancel(rice)),
      (firm.manager, Server.trailers.remove(firm.seen("J"))),
      (firm.manager, Server.trailers.correct_place(firm.seen("J"), firm.depot("Tokyo"))),
    )
    user.send(ending)
    expect firm.kept() == ["K for tea"]
  })
}

test "a keeping outlasts an edit, an inspection, a correction that changes nothing, and its load's day" {
  play(() => {
    firm = j_and_k()
    ann = firm.dispatcher("ann", "Nagoya")
    ann.send(firm.keeping(firm.book_at_nagoya(ann, "rice", 1), "J"))
    (was, nagoya) = (firm.seen("J").value, firm.depot("Nagoya"))
    edit_of_j = Edit.of(was.details, Details { ..was.details, number: "L", home: nagoya })
    _ = firm.manager.send(Server.trailers.update(was.id, edit_of_j))
    firm.manager.send(Server.trailers.record_inspection(firm.seen("L"), march(30)))
    firm.manager.send(Server.trailers.correct_place(firm.seen("L"), nagoya))
    wait(48h)
    expect firm.kept() == ["L for rice"]
  })
}

test "of two who keep at once, for one load or with one trailer, just one succeeds" {
  set_time_limit(2m)
  play(() => {
    firm = j_and_k()
    desk = ["ann", "bo"].map(name => firm.dispatcher(name, "Nagoya"))
    (rice, tea) = (firm.book_at_nagoya(desk[0], "rice", 1), firm.book_at_nagoya(desk[0], "tea", 1))
    (load, number, second) = each((tea, "K", "K for tea"), (rice, "J", "J for rice"))
    rivals = [firm.keeping(rice, "K"), firm.keeping(load, number)]
    replies = simulate(only: [], () => tasks.map_index(2, i => desk[i].post_call(rivals[i])))
    expect replies.count(it => it.status() == 200) == 1 and replies.all(it => it.status() < 500)
    expect firm.kept() == [if replies[0].status() == 200 { "K for rice" } else { second }]
  })
}

test "of one who keeps a trailer and one who sends it at once, just one succeeds" {
  set_time_limit(2m)
  play(() => {
    firm = j_and_k()
    desk = ["ann", "bo"].map(name => firm.dispatcher(name, "Nagoya"))
    rivals = [firm.keeping(firm.book_at_nagoya(desk[0], "rice", 1), "K"), firm.load("K", "Tokyo")]
    replies = simulate(only: [], () => tasks.map_index(2, i => desk[i].post_call(rivals[i])))
    expect replies.count(it => it.status() == 200) == 1 and replies.all(it => it.status() < 500)
    has_left = firm.outlook("K").trailer.place is :on_run(_)
    expect has_left == (replies[1].status() == 200)
    expect firm.kept() == if has_left { [] } else { ["K for rice"] }
  })
}

test "a trailer that's kept as its load is canceled doesn't stay kept" {
  set_time_limit(2m)
  play(() => {
    firm = j_and_k()
    desk = ["ann", "bo"].map(name => firm.dispatcher(name, "Nagoya"))
    rice = firm.book_at_nagoya(desk[0], "rice", 1)
    rivals = [firm.keeping(rice, "K"), Server.bookings.cancel(rice)]
    replies = simulate(only: [], () => tasks.map_index(2, i => desk[i].post_call(rivals[i])))
    expect replies[0].status() < 500 and replies[1].status() == 200
    expect firm.kept().is_empty()
  })
}

// ## On the page

// `load` is its day and its note, as in "Mar 3 (rice)".
fn choose_to_keep(tab: BrowserTab, load: Str, number: Str, button: Str = "Keep") {
  tab.click("{button} for the load to Osaka on {load}")
  tab.type("Trailer", number)
}

pub fn keep_by_dialog(tab: BrowserTab, load: Str, number: Str) {
  choose_to_keep(tab, load, number)
  tab.click("Keep this trailer")
}

test "a load shows everyone its kept trailer, until another is kept or it's let go" with test_tabs {
  play(() => {
    firm = j_and_k()
    ann = firm.dispatcher("ann", "Nagoya")
    firm.book_at_nagoya(ann, "rice", 3)
    tab = ann.open_tab("/")
    expect firm.loads_at("Nagoya") == ["Mar 3 To Osaka rice J In the yard"]
    keep_by_dialog(tab, "Mar 3 (rice)", "K")
    expect tab.texts(css(".waiting li"))
      == ["Mar 3 To Osaka rice K Kept Let go Keep another Cancel"]
    theirs = firm.dispatcher("bo", "Tokyo").open_tab("/board/{firm.depot("Nagoya")}")
    expect theirs.texts(css(".waiting li")) == ["Mar 3 To Osaka rice K Kept"]
    kill()
    start([])
    expect firm.loads_at("Nagoya") == ["Mar 3 To Osaka rice K Kept"]

    choose_to_keep(tab, "Mar 3 (rice)", "J", button: "Keep another")
    expect tab.is_visible("This lets K go.")
    tab.click("Keep this trailer")
    expect firm.loads_at("Nagoya") == ["Mar 3 To Osaka rice J Kept"]
    expect firm.suggested("Nagoya", "Osaka") == ["J", "Planned: load to Osaka on Mar 3 (rice)", "K"]
    tab.click("Let go of the trailer for the load to Osaka on Mar 3 (rice)")
    expect firm.loads_at("Nagoya") == ["Mar 3 To Osaka rice J In the yard"]
    for number in ["J", "K"] {
      expect ann.send(Server.changes.of_trailer(firm.id(number))).is_empty()
    }
  })
}

test "of two who keep one trailer, the second is refused, and that load gets the other"
    with test_tabs {
  set_time_limit(2m)
  play(() => {
    firm = j_and_k()
    (ann, bo) = (firm.dispatcher("ann", "Nagoya"), firm.dispatcher("bo", "Nagoya"))
    for cargo in ["rice", "tea"] { firm.book_at_nagoya(ann, cargo, 2) }

    (for_rice, for_tea) = (ann.open_tab("/"), bo.open_tab("/"))
    choose_to_keep(for_rice, "Mar 2 (rice)", "K")
    choose_to_keep(for_tea, "Mar 2 (tea)", "K")
    (first, second, rice, tea) = each(
      (for_rice, for_tea, "K Kept", "J In the yard"),
      (for_tea, for_rice, "J In the yard", "K Kept"),
    )
    first.click("Keep this trailer")
    wait(each(0s, 5s))
    second.click("Keep this trailer")
    expect second.is_visible("K is already kept for another load.")
    wait(5s)
    expect second.texts(css("dialog option")) == ["J", "K (kept for another load)"]
    expect firm.loads_at("Nagoya") == ["Mar 2 To Osaka rice {rice}", "Mar 2 To Osaka tea {tea}"]
  })
}

test "a colleague's keeping isn't replaced or let go unseen, and a second press does it"
    with test_tabs {
  play(() => {
    firm = j_and_k()
    firm.add_trailer("L", "Nagoya", "Osaka", 30)
    (ann, bo) = (firm.dispatcher("ann", "Nagoya"), firm.dispatcher("bo", "Nagoya"))
    rice = firm.book_at_nagoya(ann, "rice", 3)
    ann.send(firm.keeping(rice, "J"))
    tab = ann.open_tab("/")
    (button, outcome) = each(
      ("Keep this trailer", "L Kept"),
      ("Let go of the trailer for the load to Osaka on Mar 3 (rice)", "J In the yard"),
    )
    if outcome == "L Kept" {
      choose_to_keep(tab, "Mar 3 (rice)", "L", button: "Keep another")
    }

    bo.send(firm.keeping(rice, "K", in_place_of: "J"))
    wait(each(0s, 5s))
    tab.click(button)
    expect firm.loads_at("Nagoya") == ["Mar 3 To Osaka rice K Kept"]
    wait(5s)
    tab.click(button)
    expect firm.loads_at("Nagoya") == ["Mar 3 To Osaka rice {outcome}"]
  })
}

test "nothing is kept if the chosen trailer leaves first, or the yard is empty" with test_tabs {
  play(() => {
    firm = j_and_k()
    ann = firm.dispatcher("ann", "Nagoya")
    firm.book_at_nagoya(ann, "rice", 3)
    tab = ann.open_tab("/")
    choose_to_keep(tab, "Mar 3 (rice)", "K")
    ann.send(firm.load("K", "Tokyo"))
    wait(5s)
    expect tab.value("Trailer") == ""
    tab.click("Keep this trailer")
    expect firm.loads_at("Nagoya") == ["Mar 3 To Osaka rice J In the yard"]
    ann.send(firm.load("J", "Tokyo"))
    wait(5s)
    expect tab.has_text(css("dialog"), "There are no trailers in the yard.")
  })
}

pub const too_few_days = "This load would leave it too few days to get home"

test "a trailer that its load would make late is kept with a warning, and the load gets another"
    with test_tabs {
  play(() => {
    firm = j_and_k()
    ann = firm.dispatcher("ann", "Nagoya")
    (day, shown) = each((9, "J Kept"), (10, "K In the yard J Kept {too_few_days}."))
    firm.book_at_nagoya(ann, "rice", day)
    tab = ann.open_tab("/")
    choose_to_keep(tab, "Mar {day} (rice)", "J")
    expect tab.has_text(css("dialog"), too_few_days) == (day == 10)
    tab.click("Keep this trailer")
    expect firm.loads_at("Nagoya") == ["Mar {day} To Osaka rice {shown}"]

    // Once its date is put off, it gets the load.
    was = firm.seen("J").value
    later = Edit.of(was.details, Details { ..was.details, inspection: march(11) })
    _ = firm.manager.send(Server.trailers.update(was.id, later))
    expect firm.loads_at("Nagoya") == ["Mar {day} To Osaka rice J Kept"]
  })
}

test "the dialog for keeping lists the yard by number, and starts on the planned trailer"
    with test_tabs {
  play(() => {
    firm = four_depots()
    firm.add_trailer("T-10", "Nagoya", "Osaka", 10)
    firm.add_trailer("T-2", "Nagoya", "Tokyo", 3)
    firm.add_trailer("T-9", "Nagoya", "Osaka", 20)
    ann = firm.dispatcher("ann", "Nagoya")
    firm.book_at_nagoya(ann, "rice", 3)
    tab = ann.open_tab("/")
    tab.click("Keep for the load to Osaka on Mar 3 (rice)")
    expect tab.texts(css("dialog option")) == ["T-2", "T-9", "T-10"]
    expect tab.value("Trailer") == firm.id("T-10") and tab.count(css("dialog .alert")) == 0
    tab.type("Trailer", "T-2")
    expect tab.has_text(css("dialog .alert"), too_few_days)
  })
}

test "the dialog for keeping starts on no trailer if the planned one is elsewhere" with test_tabs {
  play(() => {
    firm = four_depots()
    firm.add_trailer("L", "Nagoya", "Tokyo", 3)
    firm.add_trailer("H", "Shizuoka", "Shizuoka", 30)
    ann = firm.dispatcher("ann", "Nagoya")
    firm.book_at_nagoya(ann, "rice", 3)
    expect firm.loads_at("Nagoya") == ["Mar 3 To Osaka rice H Coming from Shizuoka"]
    tab = ann.open_tab("/")
    tab.click("Keep for the load to Osaka on Mar 3 (rice)")
    expect tab.texts(css("dialog option")) == ["Choose one", "L"] and tab.value("Trailer") == ""
    tab.click("Keep this trailer")
    expect firm.kept().is_empty()
  })
}

test "answering \"Keep it\" cancels neither a load, with its keeping, nor a run" with test_tabs {
  play(() => {
    firm = j_and_k()
    ann = firm.dispatcher("ann", "Nagoya")
    ann.send(firm.keeping(firm.book_at_nagoya(ann, "rice", 3), "K"))
    ann.send(firm.load("J", "Osaka"))
    tab = ann.open_tab("/")
    for cancel in ["Cancel the load to Osaka on Mar 3 (rice)", "Cancel J's run"] {
      tab.click(cancel)
      tab.click("Keep it")
    }

    expect firm.kept() == ["K for rice"] and tab.texts(css(".outbound .plate")) == ["J"]
  })
}

test "on a phone, kept trailers with long numbers and notes widen neither the board nor a dialog"
    with test_tabs {
  set_time_limit(2m)
  play(() => {
    (firm, note) = (four_depots(), "W".repeat(200))
    ann = firm.dispatcher("ann", "Nagoya")
    for (number, day) in [("Nagoya 100 a 12-34", 1), ("Nagoya 100 a 56-78", 10)] {
      firm.add_trailer(number, "Nagoya", "Osaka", 10)
      ann.send(firm.keeping(firm.book_at_nagoya(ann, note, day), number))
    }

    tab = ann.open_tab("/")
    tab.resize(360, 740)
    for part in ["html", ".waiting ul"] { expect not tab.overflows_horizontally(css(part)) }

    tab.click("To Osaka")
    for target in [
      "Keep another for the load to Osaka on Mar 1 ({note})",
      "Send Nagoya 100 a 12-34",
    ] {
      tab.click(target)
      expect not tab.overflows_horizontally(css("dialog"))
      tab.press("escape")
    }
  })
}
