// These call the server directly, as anyone could.
import tasks
import server/scenarios { anonymous, kill, start, wait }
import ./main { play }
import ./runs
import ./scene { Company, date, four_depots }

with scenarios

test "a load is booked to another depot, from today to 14 days ahead, with a short note" {
  play(() => {
    firm = four_depots()
    (ann, nagoya, osaka) =
      (firm.dispatcher("ann", "Nagoya"), firm.depot("Nagoya"), firm.depot("Osaka"))
    for day in [15, 1] {
      _ = ann.send(firm.booking("Nagoya", "Osaka", day, cargo: "米".repeat(200)))
    }

    for day in ["2027-02-28", "2027-03-16", "2028-03-01", "9999-12-31"] {
      expect ann.send(Server.bookings.book(nagoya, osaka, date(day))) fails e
        and e.message == "Choose a day from today to 14 days ahead."
    }

    expect ann.send(firm.booking("Nagoya", "Nagoya", 1)) fails e
      and e.message == "A load has to go to another depot."
    expect ann.send(Server.bookings.book(nagoya, "Kobe", date("2027-03-01"))) fails e
      and e.kind is :not_found

    // It's now midnight in Japan, and still the 1st in UTC.
    wait(6h)
    expect ann.send(firm.booking("Nagoya", "Osaka", 1)) fails e and e.kind is :invalid
    _ = ann.send(firm.booking("Nagoya", "Osaka", 16))
  })
}

test "only its own depot books or cancels a load, and it's canceled once" {
  play(() => {
    firm = four_depots()
    ann = firm.dispatcher("ann", "Nagoya")
    cancellation = Server.bookings.cancel(ann.send(firm.booking("Nagoya", "Osaka", 1)))
    for other in [
      firm.dispatcher("bo", "Tokyo"),
      firm.dispatcher("cy", "Osaka"),
      copy firm.manager,
    ] {
      expect other.send(firm.booking("Nagoya", "Osaka", 1)) fails e and e.kind is :forbidden
      expect other.send(cancellation) fails e and e.kind is :forbidden
    }

    expect anonymous().send(cancellation) fails e and e.kind is :signed_out
    firm.dispatcher("di", "Nagoya").send(cancellation)
    expect ann.send(cancellation) fails e and e.message == "That load has been canceled."
  })
}

test "a depot can't close until no load waits to go from or to it" {
  play(() => {
    firm = four_depots()
    (ann, name) = (firm.dispatcher("ann", "Nagoya"), each("Nagoya", "Osaka"))
    for id in [15, 1].map(day => ann.send(firm.booking("Nagoya", "Osaka", day))) {
      expect firm.manager.send(firm.closing(name)) fails e
        and e.message == "{name} can't close while a load waits to go from or to it."
      ann.send(Server.bookings.cancel(id))
    }

    firm.manager.send(firm.closing(name))
  })
}

test "a booking and the closing of one of its depots never both go through" {
  play(() => {
    firm = four_depots()
    ann = firm.dispatcher("ann", "Nagoya")
    closing = firm.closing(each("Nagoya", "Osaka"))
    replies = simulate(only: [], () => tasks.map_index(2, i => {
      if i == 0 {
        ann.post_call(firm.booking("Nagoya", "Osaka", 1))
      } else {
        firm.manager.post_call(closing)
      }
    }))

    expect replies.count(reply => reply.status() == 200) == 1
    expect replies.all(reply => reply.status() < 500)
  })
}

test "a booked load is sent by its own depot, on its day or later, and on a trailer that's there" {
  play(() => {
    firm = four_depots()
    (ann, bo) = (firm.dispatcher("ann", "Nagoya"), firm.dispatcher("bo", "Tokyo"))
    firm.add_trailer("Here", "Nagoya", "Osaka", 20)
    firm.add_trailer("There", "Tokyo", "Osaka", 20)
    rice = firm.book_at_nagoya(ann, "rice", 2)
    expect ann.send(firm.booked_load(rice, "Here")) fails e
      and e.message == "That load can't be sent before its day."

    wait(each(6h, 100h))
    for (sender, number) in [(ann, "There"), (bo, "There"), (bo, "Here"), (firm.manager, "Here")] {
      expect sender.send(firm.booked_load(rice, number)) fails e and e.kind is :forbidden
    }

    ann.send(firm.booked_load(rice, "Here"))
    expect firm.logged() == ["Here to Osaka: rice"]
  })
}

test "a load that has arrived, or been canceled, is never sent" {
  play(() => {
    firm = four_depots()
    (ann, bo) = (firm.dispatcher("ann", "Nagoya"), firm.dispatcher("bo", "Osaka"))
    for number in ["J", "K"] { firm.add_trailer(number, "Nagoya", "Osaka", 20) }
    ids = ["rice", "tea"].map(cargo => firm.book_at_nagoya(ann, cargo, 1))
    ann.send(firm.booked_load(ids[0], "J"))
    bo.send(Server.runs.end(firm.run_of("J"), :arrived))
    ann.send(Server.bookings.cancel(ids[1]))
    kill()
    start([])
    for call in [firm.booked_load(ids[0], "K"), Server.bookings.cancel(ids[0])] {
      expect ann.send(call) fails e and e.message == "That load has already left on J."
    }

    expect ann.send(firm.booked_load(ids[1], "K")) fails e
      and e.message == "That load has been canceled."
  })
}

test "of dispatchers who send or cancel one load at once, just one succeeds" {
  play(() => {
    firm = four_depots()
    desk = ["ann", "bo", "cy"].map(name => firm.dispatcher(name, "Nagoya"))
    for number in ["J", "K"] { firm.add_trailer(number, "Nagoya", "Osaka", 20) }
    rice = firm.book_at_nagoya(desk[0], "rice", 1)
    rivals = [
      firm.booked_load(rice, "J"),
      firm.booked_load(rice, "K"),
      Server.bookings.cancel(rice),
    ]
    replies = simulate(only: [], () => tasks.map_index(3, i => desk[i].post_call(rivals[i])))
    expect replies.count(it => it.status() == 200) == 1 and replies.all(it => it.status() < 500)
    outcomes: List<List<Text>> = [["J to Osaka: rice"], ["K to Osaka: rice"], []]
    expect firm.logged()
      == outcomes[replies.find_where(it => it.status() == 200) else panic("one has")]
  })
}

test "a load is sent once, and waits again once, even if the server crashes or its disk fails" {
  play(() => {
    firm = four_depots()
    ann = firm.dispatcher("ann", "Nagoya")
    for number in ["J", "K"] { firm.add_trailer(number, "Nagoya", "Osaka", 20) }
    rice = firm.book_at_nagoya(ann, "rice", 1)
    (first, second) =
      (ann.with_header("idempotency-key", "k1"), ann.with_header("idempotency-key", "k2"))
    (on_j, on_k) = (firm.booked_load(rice, "J"), firm.booked_load(rice, "K"))
    fails_on_sending = each(true, false)
    if fails_on_sending { _ = simulate(() => first.post_call(on_j)) }
    first.send(on_j)
    expect ann.send(on_k) fails e and e.message == "That load has already left on J."

    cancellation = Server.runs.end(firm.run_of("J"), :canceled)
    if not fails_on_sending { _ = simulate(() => second.post_call(cancellation)) }
    second.send(cancellation)
    ann.send(on_k)
    expect firm.logged() == ["K to Osaka: rice", "J to Osaka: rice"]
  })
}

test "the server itself refuses a note of 201 characters" {
  play(() => {
    firm = four_depots()
    ann = firm.dispatcher("ann", "Nagoya")
    ends = "\"from\":\"{firm.depot("Nagoya")}\",\"to\":\"{firm.depot("Osaka")}\""
    for size in [200, 201] {
      body = "\{{ends},\"day\":\"2027-03-01\",\"cargo\":\"{"x".repeat(size)}\"}"
      expect ann.post("/_calls/bookings/book", body).status() == if size == 200 { 200 } else { 400 }
    }
  })
}
