// These call the server directly, as anyone could. board.tests goes through the page.
import tasks
import test_tabs { css }
import server/scenarios { anonymous, kill, start, wait }
import ./main { play }
import ./people { invited }
import ./scene { company, four_depots, j_and_k }
import ./trailers

with scenarios

test "a trailer on the road is reckoned from its destination, and loses days if it's delayed" {
  play(() => {
    firm = company()
    (ann, bo) = (firm.dispatcher("ann", "Tokyo"), firm.dispatcher("bo", "Nagoya"))
    firm.add_trailer("T-1", "Tokyo", "Shizuoka", 11)
    ann.send(firm.load("T-1", "Nagoya"))
    for spare_days in [7, 7, 7, 6] {
      expect firm.outlook("T-1").spare_days == spare_days
      wait(24h)
    }

    bo.send(Server.runs.end(firm.run_of("T-1"), :arrived))
    expect firm.outlook("T-1").trailer.place == :standing(firm.depot("Nagoya"))
    expect firm.outlook("T-1").spare_days == 5
  })
}

test "only someone who works where a trailer stands can send it" {
  play(() => {
    firm = company()
    firm.add_trailer("T-1", "Tokyo", "Osaka", 20)
    call =
      each(firm.load("T-1", "Nagoya"), firm.empty_run("T-1", "Nagoya"), firm.special_trip("T-1"))
    expect firm.dispatcher("bo", "Osaka").send(call) fails e
      and e.message == "T-1 is at Tokyo, so only a dispatcher there can send it."
    expect firm.manager.send(call) fails e and e.kind is :forbidden
    expect invited("vi").0.send(call) fails e and e.kind is :forbidden
    expect anonymous().send(call) fails e and e.kind is :signed_out
  })
}

test "a run has to go to another depot on the highway" {
  play(() => {
    firm = company()
    ann = firm.dispatcher("ann", "Tokyo")
    firm.add_trailer("T-1", "Tokyo", "Tokyo", 20)
    expect ann.send(each(firm.load("T-1", "Tokyo"), firm.empty_run("T-1", "Tokyo"))) fails e
      and e.message == "A run has to go to another depot."
    expect ann.send(firm.special_trip("T-1")) fails e and e.message == "T-1 is already home."
    expect ann.send(Server.runs.send_load(firm.seen("T-1"), none, "Kobe")) fails e
      and e.kind is :not_found
  })
}

test "a run that was fine yesterday needs a reason today" {
  play(() => {
    firm = company()
    ann = firm.dispatcher("ann", "Tokyo")
    for number in ["T-1", "T-2"] { firm.add_trailer(number, "Tokyo", "Shizuoka", 4) }
    ann.send(firm.load("T-1", "Nagoya"))
    wait(6h)
    expect ann.send(
      firm.load("T-2", "Nagoya", reason: each("", "\u{3000}", "\u{FEFF}\t", "\u{200B}"))
    ) fails e and e.message.starts_with("This run would leave T-2 too few days")
    ann.send(firm.load("T-2", "Nagoya", reason: "Nothing else here"))
    expect firm.outlook("T-2").status is :late
  })
}

test "a departure is refused for its load's day, then for too few days, then for an unseen keeping" {
  play(() => {
    firm = four_depots()
    firm.add_trailer("L", "Nagoya", "Tokyo", 3)
    ann = firm.dispatcher("ann", "Nagoya")
    ann.send(firm.keeping(firm.book_at_nagoya(ann, "rice", 3), "L"))
    (tea, beer) = (firm.book_at_nagoya(ann, "tea", 1), firm.book_at_nagoya(ann, "beer", 2))
    (seen, osaka) = (firm.seen("L"), firm.depot("Osaka"))
    (reason, refusal) = each(
      ("", "This run would leave L too few days"),
      ("rush", "L has just been kept for a load to Osaka"),
    )
    for call in [
      Server.runs.send_load(seen, none, osaka, "", reason),
      Server.runs.send_empty(seen, none, osaka, reason),
      Server.runs.send_booked(tea, seen, none, reason),
    ] {
      expect ann.send(call) fails e and e.message.starts_with(refusal)
    }

    expect ann.send(Server.runs.send_booked(beer, seen, none, reason)) fails e
      and e.message == "That load can't be sent before its day."
  })
}

test "a reason that isn't needed doesn't stop a departure, and stays out of the log"
    with test_tabs {
  play(() => {
    firm = j_and_k()
    ann = firm.dispatcher("ann", "Nagoya")
    tea = firm.book_at_nagoya(ann, "tea", 1)
    (call, carried) = each(
      (firm.load("K", "Osaka", reason: "rush"), "A load"),
      (firm.empty_run("K", "Osaka", reason: "rush"), "Empty run"),
      (firm.booked_load(tea, "K", reason: "rush"), "tea"),
    )
    ann.send(call)
    expect ann.open_tab("/log").texts(css("tbody tr:has(.plate)"))
      == ["K Nagoya → Osaka {carried} Mar 1, 6:00 PM Sent by ann Expected tomorrow"]
  })
}

test "of four dispatchers who send one trailer at once, just one succeeds" {
  play(() => {
    firm = company()
    firm.add_trailer("T-1", "Tokyo", "Osaka", 20)
    desk = ["ann", "bo", "cy", "di"].map(name => firm.dispatcher(name, "Tokyo"))
    loads = ["Shizuoka", "Nagoya", "Osaka", "Okayama"].map(to => firm.load("T-1", to))
    replies = simulate(only: [], () => tasks.map_index(4, i => desk[i].post_call(loads[i])))
    expect replies.count(reply => reply.status() == 200) == 1
    expect replies.count(reply => reply.contains("T-1 has already left for")) == 3
  })
}

test "a run is ended once, by the right end, even if both try at once" {
  play(() => {
    firm = company()
    ends = [firm.dispatcher("ann", "Tokyo"), firm.dispatcher("bo", "Nagoya")]
    firm.add_trailer("T-1", "Tokyo", "Osaka", 20)
    ends[0].send(firm.load("T-1", "Nagoya"))
    endings = [Outcome.canceled, Outcome.arrived].map(it => Server.runs.end(firm.run_of("T-1"), it))
    expect ends[1].send(endings[0]) fails e
      and e.message == "Only a dispatcher at Tokyo can cancel this run."
    expect ends[0].send(endings[1]) fails e
      and e.message == "Only a dispatcher at Nagoya can record this arrival."

    replies = simulate(only: [], () => tasks.map_index(2, i => ends[i].post_call(endings[i])))
    expect replies.count(reply => reply.status() == 200) == 1
    winner = if replies[0].status() == 200 { "Tokyo" } else { "Nagoya" }
    expect firm.outlook("T-1").trailer.place == :standing(firm.depot(winner))
  })
}

test "a load and a manager's change that rules it out never both go through" {
  play(() => {
    firm = company()
    callers = [firm.dispatcher("ann", "Tokyo"), copy firm.manager]
    firm.add_trailer("T-1", "Tokyo", "Osaka", 20)
    rival = each(
      Server.trailers.remove(firm.seen("T-1")),
      Server.trailers.correct_place(firm.seen("T-1"), firm.depot("Osaka")),
      firm.closing("Nagoya"),
    )
    both = [firm.load("T-1", "Nagoya"), rival]
    replies = simulate(only: [], () => tasks.map_index(2, i => callers[i].post_call(both[i])))
    expect replies.count(reply => reply.status() == 200) == 1
    expect replies.all(reply => reply.status() < 500)
    logged = firm.runs()
    expect logged.size == if replies[0].status() == 200 { 1 } else { 0 }
  })
}

test "an old run can't be ended again once its trailer has left on another" {
  play(() => {
    firm = company()
    (ann, bo) = (firm.dispatcher("ann", "Tokyo"), firm.dispatcher("bo", "Nagoya"))
    firm.add_trailer("T-1", "Tokyo", "Osaka", 20)
    ann.send(firm.load("T-1", "Nagoya"))
    arrival = Server.runs.end(firm.run_of("T-1"), :arrived)
    bo.send(arrival)
    bo.send(firm.special_trip("T-1"))
    kill()
    start([])
    expect bo.send(arrival) fails e and e.message == "T-1 has already arrived at Nagoya."
    expect firm.outlook("T-1").depot.name == "Osaka"
  })
}

test "a departure is saved once, even if the server crashes or its disk fails" {
  play(() => {
    firm = company()
    ann = firm.dispatcher("ann", "Tokyo")
    firm.add_trailer("T-1", "Tokyo", "Osaka", 20)
    (same_call, load) = (ann.with_header("idempotency-key", "k1"), firm.load("T-1", "Nagoya"))
    _ = simulate(() => same_call.post_call(load))
    same_call.send(load)
    expect ann.send(load) fails e and e.message == "T-1 has already left for Nagoya."
  })
}

test "neither end of a run can close" {
  play(() => {
    firm = company()
    firm.add_trailer("T-1", "Tokyo", "Osaka", 20)
    firm.dispatcher("ann", "Tokyo").send(firm.load("T-1", "Nagoya"))
    name = each("Tokyo", "Nagoya")
    closing = firm.closing(name)
    expect firm.manager.send(closing) fails e and e.kind is :invalid
  })
}
