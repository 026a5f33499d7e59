// These call the server directly, as anyone could.
import tasks
import server/scenarios { anonymous, wait }
import ./main { play }
import ./scene { date, four_depots }

with scenarios

test "a load is booked to another depot, from today to 14 days ahead, with a short note" {
  play(() => {
    firm = four_depots()
    (ann, nagoya, osaka) =
      (firm.dispatcher("ann", "Nagoya"), firm.depot("Nagoya"), firm.depot("Osaka"))
    for day in [15, 1] {
      _ = ann.send(firm.booking("Nagoya", "Osaka", day, cargo: "米".repeat(200)))
    }

    for day in ["2027-02-28", "2027-03-16", "2028-03-01", "9999-12-31"] {
      expect ann.send(Server.bookings.book(nagoya, osaka, date(day))) fails e
        and e.message == "Choose a day from today to 14 days ahead."
    }

    expect ann.send(firm.booking("Nagoya", "Nagoya", 1)) fails e
      and e.message == "A load has to go to another depot."
    expect ann.send(Server.bookings.book(nagoya, "Kobe", date("2027-03-01"))) fails e
      and e.kind is :not_found

    // It's now midnight in Japan, and still the 1st in UTC.
    wait(6h)
    expect ann.send(firm.booking("Nagoya", "Osaka", 1)) fails e and e.kind is :invalid
    _ = ann.send(firm.booking("Nagoya", "Osaka", 16))
  })
}

test "only its own depot books or cancels a load, and it's canceled once" {
  play(() => {
    firm = four_depots()
    ann = firm.dispatcher("ann", "Nagoya")
    cancellation = Server.bookings.cancel(ann.send(firm.booking("Nagoya", "Osaka", 1)))
    for other in [
      firm.dispatcher("bo", "Tokyo"),
      firm.dispatcher("cy", "Osaka"),
      copy firm.manager,
    ] {
      expect other.send(firm.booking("Nagoya", "Osaka", 1)) fails e and e.kind is :forbidden
      expect other.send(cancellation) fails e and e.kind is :forbidden
    }

    expect anonymous().send(cancellation) fails e and e.kind is :signed_out
    firm.dispatcher("di", "Nagoya").send(cancellation)
    expect ann.send(cancellation) fails e and e.message == "That load has been canceled."
  })
}

test "a depot can't close until no load waits to go from or to it" {
  play(() => {
    firm = four_depots()
    (ann, name) = (firm.dispatcher("ann", "Nagoya"), each("Nagoya", "Osaka"))
    for id in [15, 1].map(day => ann.send(firm.booking("Nagoya", "Osaka", day))) {
      expect firm.manager.send(firm.closing(name)) fails e
        and e.message == "{name} can't close while a load waits to go from or to it."
      ann.send(Server.bookings.cancel(id))
    }

    firm.manager.send(firm.closing(name))
  })
}

test "a booking and the closing of one of its depots never both go through" {
  play(() => {
    firm = four_depots()
    ann = firm.dispatcher("ann", "Nagoya")
    closing = firm.closing(each("Nagoya", "Osaka"))
    replies = simulate(only: [], () => tasks.map_index(2, i => {
      if i == 0 {
        ann.post_call(firm.booking("Nagoya", "Osaka", 1))
      } else {
        firm.manager.post_call(closing)
      }
    }))

    expect replies.count(reply => reply.status() == 200) == 1
    expect replies.all(reply => reply.status() < 500)
  })
}
