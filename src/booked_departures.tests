// Sending a booked load: who may and when, and which trailers its dialog offers.
import tasks
import test_tabs { css }
import server/scenarios { kill, start, wait }
import ./bookings
import ./keeping { keep_by_dialog, too_few_days }
import ./main { play }
import ./runs
import ./scene { four_depots, j_and_k, rice_and_tea }

with scenarios

// ## Calling the server, as anyone could

test "a booked load is sent by its own depot, on its day or later, and on a trailer that's there" {
  play(() => {
    firm = four_depots()
    (ann, bo) = (firm.dispatcher("ann", "Nagoya"), firm.dispatcher("bo", "Tokyo"))
    firm.add_trailer("Here", "Nagoya", "Osaka", 20)
    firm.add_trailer("There", "Tokyo", "Osaka", 20)
    rice = firm.book_at_nagoya(ann, "rice", 2)
    expect ann.send(firm.booked_load(rice, "Here")) fails e
      and e.message == "That load can't be sent before its day."

    wait(each(6h, 100h))
    for (sender, number) in [(ann, "There"), (bo, "There"), (bo, "Here"), (firm.manager, "Here")] {
      expect sender.send(firm.booked_load(rice, number)) fails e and e.kind is :forbidden
    }

    ann.send(firm.booked_load(rice, "Here"))
    expect firm.logged() == ["Here to Osaka: rice"]
  })
}

test "a load that has arrived, or been canceled, is never sent" {
  play(() => {
    firm = four_depots()
    (ann, bo) = (firm.dispatcher("ann", "Nagoya"), firm.dispatcher("bo", "Osaka"))
    for number in ["J", "K"] { firm.add_trailer(number, "Nagoya", "Osaka", 20) }
    ids = ["rice", "tea"].map(cargo => firm.book_at_nagoya(ann, cargo, 1))
    ann.send(firm.booked_load(ids[0], "J"))
    bo.send(Server.runs.end(firm.run_of("J"), :arrived))
    ann.send(Server.bookings.cancel(ids[1]))
    kill()
    start([])
    for call in [firm.booked_load(ids[0], "K"), Server.bookings.cancel(ids[0])] {
      expect ann.send(call) fails e and e.message == "That load has already left on J."
    }

    expect ann.send(firm.booked_load(ids[1], "K")) fails e
      and e.message == "That load has been canceled."
  })
}

test "of dispatchers who send or cancel one load at once, just one succeeds" {
  play(() => {
    firm = four_depots()
    desk = ["ann", "bo", "cy"].map(name => firm.dispatcher(name, "Nagoya"))
    for number in ["J", "K"] { firm.add_trailer(number, "Nagoya", "Osaka", 20) }
    rice = firm.book_at_nagoya(desk[0], "rice", 1)
    rivals = [
      firm.booked_load(rice, "J"),
      firm.booked_load(rice, "K"),
      Server.bookings.cancel(rice),
    ]
    replies = simulate(only: [], () => tasks.map_index(3, i => desk[i].post_call(rivals[i])))
    expect replies.count(it => it.status() == 200) == 1 and replies.all(it => it.status() < 500)
    outcomes: List<List<Text>> = [["J to Osaka: rice"], ["K to Osaka: rice"], []]
    expect firm.logged()
      == outcomes[replies.find_where(it => it.status() == 200) else panic("one has")]
  })
}

test "a load is sent once, and waits again once, even if the server crashes or its disk fails" {
  play(() => {
    firm = four_depots()
    ann = firm.dispatcher("ann", "Nagoya")
    for number in ["J", "K"] { firm.add_trailer(number, "Nagoya", "Osaka", 20) }
    rice = firm.book_at_nagoya(ann, "rice", 1)
    (first, second) =
      (ann.with_header("idempotency-key", "k1"), ann.with_header("idempotency-key", "k2"))
    (on_j, on_k) = (firm.booked_load(rice, "J"), firm.booked_load(rice, "K"))
    fails_on_sending = each(true, false)
    if fails_on_sending { _ = simulate(() => first.post_call(on_j)) }
    first.send(on_j)
    expect ann.send(on_k) fails e and e.message == "That load has already left on J."

    cancellation = Server.runs.end(firm.run_of("J"), :canceled)
    if not fails_on_sending { _ = simulate(() => second.post_call(cancellation)) }
    second.send(cancellation)
    ann.send(on_k)
    expect firm.logged() == ["K to Osaka: rice", "J to Osaka: rice"]
  })
}

// ## On the page

const send_rice = "Send the load to Osaka on Mar 1 (rice)"

test "of two who send one load, the second is refused, and a canceled run puts it back in its place"
    with test_tabs {
  play(() => {
    firm = rice_and_tea()
    waiting = firm.loads_at("Nagoya")
    expect waiting == ["Mar 1 To Osaka rice J In the yard", "Mar 1 To Osaka tea K In the yard"]
    (ann, bo) = (firm.board_of("ann", "Nagoya"), firm.board_of("bo", "Nagoya"))
    for tab in [ann, bo] { tab.click(send_rice) }

    bo.type("Trailer", "K")
    expect bo.has_text(css("dialog"), "Planned: load to Osaka on Mar 1 (tea)")
    (first, second, gone, left) = each((ann, bo, "J", "K"), (bo, ann, "K", "J"))
    first.click("Record departure")
    wait(each(0s, 5s))
    second.click("Record departure")
    expect second.is_visible("That load has already left on {gone}.")
    expect firm.logged() == ["{gone} to Osaka: rice"]
    expect firm.loads_at("Nagoya") == ["Mar 1 To Osaka tea {left} In the yard"]

    first.click("Cancel {gone}'s run")
    first.click("Cancel the run")
    expect firm.loads_at("Nagoya") == waiting
    kill()
    start([])
    expect firm.loads_at("Nagoya") == waiting
  })
}

test "the planned trailer is offered first, and then the ranking, and no load before its day"
    with test_tabs {
  play(() => {
    firm = rice_and_tea()
    firm.add_trailer("A late one", "Nagoya", "Tokyo", 2)
    firm.add_trailer("At home", "Nagoya", "Nagoya", 30)
    ann = firm.dispatcher("ann", "Nagoya")
    _ = ann.send(firm.booking("Nagoya", "Osaka", 2))
    tab = ann.open_tab("/")
    expect tab.texts(css(".waiting .buttons"))
      == ["Send Keep Cancel", "Send Keep Cancel", "Keep Cancel"]
    tab.click("Send the load to Osaka on Mar 1 (tea)")
    expect tab.texts(css("dialog option")) == ["K", "J", "At home", "A late one"]
    expect tab.is_visible("Gets home. 18 days to spare.")
    tab.click("Record departure")
    expect tab.is_visible("K is on its way to Osaka.")
    expect firm.logged() == ["K to Osaka: tea"]

    // A load that's sent unbooked leaves the bookings waiting, and its dialog warns of that.
    for to in ["Tokyo", "Osaka"] {
      tab.click("To {to}")
      tab.click("Send J")
      expect tab.has_text(css("dialog"), "A booked load is waiting") == (to == "Osaka")
      tab.click(if to == "Osaka" { "Record departure" } else { "Cancel" })
    }

    expect firm.loads_at("Nagoya")
      == ["Mar 1 To Osaka rice At home In the yard", "Mar 2 To Osaka No trailer"]
  })
}

test "a booked load's dialog groups the yard, and asks why only for a trailer that isn't suggested"
    with test_tabs {
  play(() => {
    firm = j_and_k()
    firm.add_trailer("L", "Nagoya", "Tokyo", 3)
    ann = firm.dispatcher("ann", "Nagoya")
    firm.book_at_nagoya(ann, "tea", 1)
    tab = ann.open_tab("/")
    tab.click("Send the load to Osaka on Mar 1 (tea)")
    for (group, number) in [
      ("Planned", "J"),
      ("Suggested, best first", "K"),
      ("Not suggested", "L"),
    ] {
      expect tab.texts(css("optgroup[label='{group}'] option")) == [number]
    }

    expect not tab.is_visible("Why does it have to go?")
    tab.type("Trailer", "L")
    expect tab.is_visible("Would miss its inspection. 2 days late.")
    expect tab.is_visible("Why does it have to go?")
  })
}

test "whatever happens behind the dialog, a booked load goes on the trailer that's shown, or stays"
    with test_tabs {
  play(() => {
    firm = rice_and_tea()
    tab = firm.board_of("ann", "Nagoya")
    tab.click(send_rice)
    has_left = each(false, true)
    if has_left {
      firm.dispatcher("bo", "Nagoya").send(firm.empty_run("J", "Tokyo", reason: "Rush"))
    } else {
      firm.add_trailer("More urgent", "Nagoya", "Osaka", 4)
    }

    wait(5s)
    expect tab.value("Trailer") == firm.seen("J").value.id
    tab.click("Record departure")
    expect tab.is_visible("J has already left for Tokyo.") == has_left
    expect firm.logged() == [if has_left { "J to Tokyo: " } else { "J to Osaka: rice" }]
  })
}

test "a load whose planned trailer is still on the road can be sent once one has arrived"
    with test_tabs {
  play(() => {
    firm = four_depots()
    firm.add_trailer("J", "Shizuoka", "Osaka", 20)
    ann = firm.dispatcher("ann", "Nagoya")
    firm.book_at_nagoya(ann, "rice", 1)
    firm.dispatcher("bo", "Shizuoka").send(firm.load("J", "Nagoya"))
    wait(72h)
    expect firm.loads_at("Nagoya") == ["Mar 1 Overdue To Osaka rice J Coming from Shizuoka"]
    tab = ann.open_tab("/")
    tab.click(send_rice)
    expect tab.has_text(css("dialog"), "There are no trailers in the yard.")
    ann.send(Server.runs.end(firm.run_of("J"), :arrived))
    wait(3s)
    tab.type("Trailer", "J")
    tab.click("Record departure")
    expect firm.logged()[0] == "J to Osaka: rice"
  })
}

test "at midnight a load falls overdue and loses its trailer, which then goes only with a reason"
    with test_tabs {
  play(() => {
    firm = four_depots()
    firm.add_trailer("L", "Nagoya", "Tokyo", 5)
    ann = firm.dispatcher("ann", "Nagoya")
    id = firm.book_at_nagoya(ann, "rice", 1)
    wait(5h + 59m)
    tab = ann.open_tab("/")
    expect tab.texts(css(".waiting li")) == ["Mar 1 To Osaka rice L In the yard Send Keep Cancel"]
    is_empty = each(false, true)
    for target in if is_empty {
      ["To Osaka", "Send L", "Send it empty"][..]
    } else {
      [send_rice][..]
    } {
      tab.click(target)
    }

    expect not tab.is_visible("Why does it have to go?")
    wait(1m + 3s)
    expect firm.loads_at("Nagoya") == ["Mar 1 Overdue To Osaka rice No trailer"]
    for call in [firm.booked_load(id, "L"), firm.empty_run("L", "Osaka")] {
      expect ann.send(call) fails e and e.message.starts_with("This run would leave L too few days")
    }

    tab.type("Why does it have to go?", "Nothing else here")
    tab.click("Record departure")
    tab.click("Log")
    cargo = if is_empty { "Empty run" } else { "rice" }
    expect tab.texts(css("tbody tr:has(.plate)")) == [
      "L Nagoya → Osaka {cargo} Not suggested: Nothing else here Mar 2, 12:00 AM Sent by ann Expected tomorrow",
    ]
  })
}

test "a kept trailer is offered first, and is free again once its load has gone on another"
    with test_tabs {
  play(() => {
    firm = j_and_k()
    ann = firm.dispatcher("ann", "Nagoya")
    ann.send(firm.keeping(firm.book_at_nagoya(ann, "rice", 1), "K"))
    firm.book_at_nagoya(ann, "tea", 2)
    tab = ann.open_tab("/")
    tab.click(send_rice)
    expect tab.texts(css("dialog option")) == ["K", "J"] and tab.value("Trailer") == firm.id("K")
    expect tab.texts(css("optgroup[label=Kept] option")) == ["K"]
    expect not tab.has_text(css("dialog"), "Sending it ends that.")
    tab.type("Trailer", "J")
    expect tab.has_text(css("dialog"), "K is kept for this load.")
    tab.click("Record departure")
    expect firm.logged() == ["J to Osaka: rice"]

    keep_by_dialog(tab, "Mar 2 (tea)", "K")
    ann.send(Server.runs.end(firm.run_of("J"), :canceled))
    expect firm.loads_at("Nagoya")
      == ["Mar 1 To Osaka rice J In the yard", "Mar 2 To Osaka tea K Kept"]
  })
}

test "once an overdue load would make its kept trailer late, that isn't suggested, but can be sent"
    with test_tabs {
  play(() => {
    firm = j_and_k()
    firm.add_trailer("L", "Nagoya", "Tokyo", 5)
    firm.add_trailer("Also late", "Nagoya", "Tokyo", 5)
    ann = firm.dispatcher("ann", "Nagoya")
    ann.send(firm.keeping(firm.book_at_nagoya(ann, "rice", 1), "L"))
    expect firm.loads_at("Nagoya") == ["Mar 1 To Osaka rice L Kept"]
    wait(6h)
    expect firm.loads_at("Nagoya")
      == ["Mar 1 Overdue To Osaka rice J In the yard L Kept {too_few_days}."]
    tab = ann.open_tab("/")
    tab.click(send_rice)
    expect tab.texts(css("dialog option")) == ["J", "K", "L", "Also late"]
    expect tab.value("Trailer") == firm.id("J")
    tab.type("Trailer", "L")
    tab.type("Why does it have to go?", "It's already loaded")
    tab.click("Record departure")
    expect firm.logged() == ["L to Osaka: rice"]
  })
}
