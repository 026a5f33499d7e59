// Booking a load, listing it and canceling it. Sending it is in booked_departures.tests.
import tasks
import test_tabs { BrowserTab, css }
import server/scenarios { anonymous, wait }
import ./main { play }
import ./scene { date, four_depots, rice_and_tea }

with scenarios

// ## Calling the server, as anyone could

test "a load is booked to another depot, from today to 14 days ahead, with a short note" {
  play(() => {
    firm = four_depots()
    (ann, nagoya, osaka) =
      (firm.dispatcher("ann", "Nagoya"), firm.depot("Nagoya"), firm.depot("Osaka"))
    for day in [15, 1] {
      _ = ann.send(firm.booking("Nagoya", "Osaka", day, cargo: "米".repeat(200)))
    }

    for day in ["2027-02-28", "2027-03-16", "2028-03-01", "9999-12-31"] {
      expect ann.send(Server.bookings.book(nagoya, osaka, date(day))) fails e
        and e.message == "Choose a day from today to 14 days ahead."
    }

    expect ann.send(firm.booking("Nagoya", "Nagoya", 1)) fails e
      and e.message == "A load has to go to another depot."
    expect ann.send(Server.bookings.book(nagoya, "Kobe", date("2027-03-01"))) fails e
      and e.kind is :not_found

    // It's now midnight in Japan, and still the 1st in UTC.
    wait(6h)
    expect ann.send(firm.booking("Nagoya", "Osaka", 1)) fails e and e.kind is :invalid
    _ = ann.send(firm.booking("Nagoya", "Osaka", 16))
  })
}

test "only its own depot books or cancels a load, and it's canceled once" {
  play(() => {
    firm = four_depots()
    ann = firm.dispatcher("ann", "Nagoya")
    cancellation = Server.bookings.cancel(ann.send(firm.booking("Nagoya", "Osaka", 1)))
    for other in [
      firm.dispatcher("bo", "Tokyo"),
      firm.dispatcher("cy", "Osaka"),
      copy firm.manager,
    ] {
      expect other.send(firm.booking("Nagoya", "Osaka", 1)) fails e and e.kind is :forbidden
      expect other.send(cancellation) fails e and e.kind is :forbidden
    }

    expect anonymous().send(cancellation) fails e and e.kind is :signed_out
    firm.dispatcher("di", "Nagoya").send(cancellation)
    expect ann.send(cancellation) fails e and e.message == "That load has been canceled."
  })
}

test "a depot can't close until no load waits to go from or to it" {
  play(() => {
    firm = four_depots()
    (ann, name) = (firm.dispatcher("ann", "Nagoya"), each("Nagoya", "Osaka"))
    for id in [15, 1].map(day => ann.send(firm.booking("Nagoya", "Osaka", day))) {
      expect firm.manager.send(firm.closing(name)) fails e
        and e.message == "{name} can't close while a load waits to go from or to it."
      ann.send(Server.bookings.cancel(id))
    }

    firm.manager.send(firm.closing(name))
  })
}

test "a booking and the closing of one of its depots never both go through" {
  play(() => {
    firm = four_depots()
    ann = firm.dispatcher("ann", "Nagoya")
    closing = firm.closing(each("Nagoya", "Osaka"))
    replies = simulate(only: [], () => tasks.map_index(2, i => {
      if i == 0 {
        ann.post_call(firm.booking("Nagoya", "Osaka", 1))
      } else {
        firm.manager.post_call(closing)
      }
    }))

    expect replies.count(reply => reply.status() == 200) == 1
    expect replies.all(reply => reply.status() < 500)
  })
}

test "the server itself refuses a note of 201 characters" {
  play(() => {
    firm = four_depots()
    ann = firm.dispatcher("ann", "Nagoya")
    ends = "\"from\":\"{firm.depot("Nagoya")}\",\"to\":\"{firm.depot("Osaka")}\""
    for size in [200, 201] {
      body = "\{{ends},\"day\":\"2027-03-01\",\"cargo\":\"{"x".repeat(size)}\"}"
      expect ann.post("/_calls/bookings/book", body).status() == if size == 200 { 200 } else { 400 }
    }
  })
}

// ## On the page

fn book_by_form(tab: BrowserTab, to: Str, day: Str, cargo: Str = "") {
  tab.click("Book a load")
  tab.type("Going to", to)
  tab.type("Day", day)
  tab.type("What's the load? (optional)", cargo)
  tab.click("Book the load")
}

test "loads are listed by day, for everyone to see and for their own depot to cancel"
    with test_tabs {
  set_time_limit(2m)
  play(() => {
    firm = four_depots()
    tab = firm.board_of("ann", "Nagoya")
    expect tab.is_visible("No loads are booked from here.")
    book_by_form(tab, "Osaka", "2027-03-15", cargo: "tea")
    book_by_form(tab, "Osaka", "2027-03-01")
    listed: List<Text> = ["Mar 1 To Osaka No trailer", "Mar 15 To Osaka tea No trailer"]
    expect tab.is_visible("2 of 2 with no trailer")
    for other in [firm.dispatcher("bo", "Tokyo"), copy firm.manager] {
      theirs = other.open_tab("/board/{firm.depot("Nagoya")}")
      expect theirs.texts(css(".waiting li")) == listed
      expect theirs.count(css(".waiting button")) == 0
    }

    expect firm.loads_at("Osaka").is_empty()
    expect firm.on_highway(".uncovered")
      == ["Mar 1 Nagoya → Osaka No trailer", "Mar 15 Nagoya → Osaka tea No trailer"]
    tab.click("Cancel the load to Osaka on Mar 1")
    tab.click("Cancel the booking")
    expect firm.loads_at("Nagoya") == listed[1..]
  })
}

test "the booking form books nothing for a day that's out of range, or with a note that's too long"
    with test_tabs {
  set_time_limit(2m)
  play(() => {
    firm = four_depots()
    tab = firm.board_of("ann", "Nagoya")
    (day, size) = each(("2027-02-28", 0), ("2027-03-16", 0), ("2027-03-01", 201))
    book_by_form(tab, "Osaka", day, cargo: "x".repeat(size))
    expect tab.texts(css("dialog option")) == ["Choose a depot", "Tokyo", "Shizuoka", "Osaka"]
    expect tab.is_visible("Keep this to 200 characters.") == (size > 200)
    expect firm.loads_at("Nagoya").is_empty()
  })
}

test "a load is booked once, whatever the network does" with test_tabs {
  set_time_limit(2m)
  play(() => {
    firm = four_depots()
    tab = firm.board_of("ann", "Nagoya")
    tab.set_network(each(:lost_request(1), :lost_reply(1), :repeat(5s)))
    book_by_form(tab, "Osaka", "2027-03-02")
    wait(45s)
    expect firm.loads_at("Nagoya") == ["Mar 2 To Osaka No trailer"]
  })
}

test "on a phone, many loads with long notes neither widen the board nor bury its ranking"
    with test_tabs {
  set_time_limit(2m)
  play(() => {
    firm = rice_and_tea()
    ann = firm.dispatcher("ann", "Nagoya")
    for day in 1..=15 {
      _ = ann.send(firm.booking("Nagoya", "Tokyo", day, cargo: "W".repeat(200)))
    }

    tab = ann.open_tab("/")
    tab.resize(360, 740)
    tab.click("To Osaka")
    expect tab.count(css(".waiting li")) == 17 and tab.bounding_box(css(".waiting")).height < 600.0
    for part in ["html", ".waiting ul", ".suggested"] {
      expect not tab.overflows_horizontally(css(part))
    }

    tab.click("Send the load to Tokyo on Mar 1 ({"W".repeat(200)})")
    expect not tab.overflows_horizontally(css("dialog"))
    tab.press("escape")
    tab.click("Cancel the load to Tokyo on Mar 1 ({"W".repeat(200)})")
    expect not tab.overflows_horizontally(css("dialog"))
    tab.visit("/highway")
    expect not tab.overflows_horizontally(css("html"))
    expect not tab.overflows_horizontally(css(".uncovered ul"))
  })
}
