// These call the server directly, as anyone could.
import calls { Edit }
import tasks
import server/scenarios { TestClient, anonymous, kill, start, wait }
import ./bookings
import ./changes
import ./main { play }
import ./records { Details }
import ./runs
import ./scene { Company, j_and_k, march }
import ./trailers

with scenarios

test "a trailer is kept, replaced and let go, and none of that makes an entry" {
  play(() => {
    firm = j_and_k()
    (ann, bo) = (firm.dispatcher("ann", "Nagoya"), firm.dispatcher("bo", "Nagoya"))
    rice = firm.book_at_nagoya(ann, "rice", 1)
    expect firm.kept().is_empty()
    ann.send(firm.keeping(rice, "K"))
    ann.send(firm.keeping(rice, "K", in_place_of: "K"))
    kill()
    start([])
    expect firm.kept() == ["K for rice"]
    bo.send(firm.keeping(rice, "J", in_place_of: "K"))
    expect firm.kept() == ["J for rice"]
    ann.send(firm.letting_go(rice, "J"))
    expect firm.kept().is_empty()
    for number in ["J", "K"] {
      expect ann.send(Server.changes.of_trailer(firm.id(number))).is_empty()
    }
  })
}

test "only a dispatcher at a load's own depot keeps a trailer for it, or lets it go" {
  play(() => {
    firm = j_and_k()
    firm.add_trailer("Theirs", "Tokyo", "Osaka", 20)
    ann = firm.dispatcher("ann", "Nagoya")
    (rice, tea) = (firm.book_at_nagoya(ann, "rice", 1), firm.book_at_nagoya(ann, "tea", 1))
    ann.send(firm.keeping(rice, "K"))
    outsiders = [firm.dispatcher("bo", "Tokyo"), firm.dispatcher("cy", "Osaka"), copy firm.manager]
    for call in [firm.keeping(tea, "J"), firm.keeping(tea, "Theirs"), firm.letting_go(rice, "K")] {
      for other in outsiders {
        expect other.send(call) fails e
          and e.kind is :forbidden
          and e.message
            == "Only a dispatcher at Nagoya can keep a trailer for this load, or let it go."
      }

      expect anonymous().send(call) fails e and e.kind is :signed_out
    }

    expect firm.kept() == ["K for rice"]
  })
}

test "only a free trailer in the yard is kept, for a load that waits, and a refusal changes nothing" {
  play(() => {
    firm = j_and_k()
    firm.add_trailer("Away", "Tokyo", "Osaka", 20)
    for number in ["Gone", "Free"] { firm.add_trailer(number, "Nagoya", "Osaka", 20) }
    ann = firm.dispatcher("ann", "Nagoya")
    ids = ["rice", "tea", "beer", "salt"].map(cargo => firm.book_at_nagoya(ann, cargo, 1))
    ann.send(firm.keeping(ids[0], "J"))
    ann.send(firm.keeping(ids[1], "K"))
    ann.send(firm.booked_load(ids[2], "Gone"))
    ann.send(Server.bookings.cancel(ids[3]))
    stale = "This load's kept trailer has just changed. Check it, and try again."
    for (call, message) in [
      (firm.keeping(ids[0], "K", in_place_of: "J"), "K is already kept for another load."),
      (firm.keeping(ids[0], "Away", in_place_of: "J"), "Away isn't in the yard at Nagoya."),
      (firm.keeping(ids[0], "Gone", in_place_of: "J"), "Gone has already left for Osaka."),
      (firm.keeping(ids[2], "Free"), "That load has already left on Gone."),
      (firm.keeping(ids[3], "Free"), "That load has been canceled."),
      (firm.keeping("none such", "Free"), "There's no such load."),
      (firm.keeping(ids[0], "Free"), stale),
      (firm.letting_go(ids[0], "K"), stale),
    ] {
      expect ann.send(call) fails e and e.message == message
    }

    expect firm.kept() == ["J for rice", "K for tea"]
  })
}

test "a keeping ends when its trailer leaves or its load is sent, and a canceled run doesn't undo that" {
  play(() => {
    firm = j_and_k()
    for number in ["Other", "Free"] { firm.add_trailer(number, "Nagoya", "Osaka", 20) }
    ann = firm.dispatcher("ann", "Nagoya")
    ids = ["rice", "tea", "beer"].map(cargo => firm.book_at_nagoya(ann, cargo, 1))
    ann.send(firm.keeping(ids[0], "J"))
    ann.send(firm.keeping(ids[1], "Other"))
    for (departure, number) in [
      (firm.load("J", "Tokyo"), "J"),
      (firm.empty_run("J", "Tokyo"), "J"),
      (firm.special_trip("J"), "J"),
      (firm.booked_load(ids[0], "J"), "J"),
      (firm.booked_load(ids[2], "J"), "J"),
      (firm.booked_load(ids[0], "Free"), "Free"),
    ] {
      expect firm.kept() == ["J for rice", "Other for tea"]
      ann.send(departure)
      expect firm.kept() == ["Other for tea"]
      ann.send(Server.runs.end(firm.run_of(number), :canceled))
      expect firm.kept() == ["Other for tea"]
      ann.send(firm.keeping(ids[0], "J"))
    }

    // One run can end two keepings.
    ann.send(firm.booked_load(ids[0], "Other"))
    expect firm.kept().is_empty()
  })
}

test "it also ends if its load is canceled, or its trailer is removed or found to be elsewhere" {
  play(() => {
    firm = j_and_k()
    ann = firm.dispatcher("ann", "Nagoya")
    (rice, tea) = (firm.book_at_nagoya(ann, "rice", 1), firm.book_at_nagoya(ann, "tea", 1))
    ann.send(firm.keeping(rice, "J"))
    ann.send(firm.keeping(tea, "K"))
    (user, ending) = each(
      (ann, Server.bookings.cancel(rice)),
      (firm.manager, Server.trailers.remove(firm.seen("J"))),
      (firm.manager, Server.trailers.correct_place(firm.seen("J"), firm.depot("Tokyo"))),
    )
    user.send(ending)
    expect firm.kept() == ["K for tea"]
  })
}

test "it outlasts an edit, an inspection, a correction that changes nothing, and its load's day" {
  play(() => {
    firm = j_and_k()
    ann = firm.dispatcher("ann", "Nagoya")
    ann.send(firm.keeping(firm.book_at_nagoya(ann, "rice", 1), "J"))
    (was, nagoya) = (firm.seen("J").value, firm.depot("Nagoya"))
    edit_of_j = Edit.of(was.details, Details { ..was.details, number: "L", home: nagoya })
    _ = firm.manager.send(Server.trailers.update(was.id, edit_of_j))
    firm.manager.send(Server.trailers.record_inspection(firm.seen("L"), march(30)))
    firm.manager.send(Server.trailers.correct_place(firm.seen("L"), nagoya))
    wait(48h)
    expect firm.kept() == ["L for rice"]
  })
}

test "of two who keep at once, for one load or with one trailer, just one succeeds" {
  set_time_limit(2m)
  play(() => {
    firm = j_and_k()
    desk = ["ann", "bo"].map(name => firm.dispatcher(name, "Nagoya"))
    (rice, tea) = (firm.book_at_nagoya(desk[0], "rice", 1), firm.book_at_nagoya(desk[0], "tea", 1))
    (load, number, second) = each((tea, "K", "K for tea"), (rice, "J", "J for rice"))
    rivals = [firm.keeping(rice, "K"), firm.keeping(load, number)]
    replies = simulate(only: [], () => tasks.map_index(2, i => desk[i].post_call(rivals[i])))
    expect replies.count(it => it.status() == 200) == 1 and replies.all(it => it.status() < 500)
    expect firm.kept() == [if replies[0].status() == 200 { "K for rice" } else { second }]
  })
}

test "of one who keeps a trailer and one who sends it at once, just one succeeds" {
  set_time_limit(2m)
  play(() => {
    firm = j_and_k()
    desk = ["ann", "bo"].map(name => firm.dispatcher(name, "Nagoya"))
    rivals = [firm.keeping(firm.book_at_nagoya(desk[0], "rice", 1), "K"), firm.load("K", "Tokyo")]
    replies = simulate(only: [], () => tasks.map_index(2, i => desk[i].post_call(rivals[i])))
    expect replies.count(it => it.status() == 200) == 1 and replies.all(it => it.status() < 500)
    has_left = firm.outlook("K").trailer.place is :on_run(_)
    expect has_left == (replies[1].status() == 200)
    expect firm.kept() == if has_left { [] } else { ["K for rice"] }
  })
}

test "a trailer that's kept as its load is canceled doesn't stay kept" {
  set_time_limit(2m)
  play(() => {
    firm = j_and_k()
    desk = ["ann", "bo"].map(name => firm.dispatcher(name, "Nagoya"))
    rice = firm.book_at_nagoya(desk[0], "rice", 1)
    rivals = [firm.keeping(rice, "K"), Server.bookings.cancel(rice)]
    replies = simulate(only: [], () => tasks.map_index(2, i => desk[i].post_call(rivals[i])))
    expect replies[0].status() < 500 and replies[1].status() == 200
    expect firm.kept().is_empty()
  })
}
