import calls { Edit, Seen }
import server/access_test { Customer }
import server/scenarios { Reply, TestClient, anonymous, checkpoint }
import server/two_worlds
import ./account { mailed_code, signed_in }
import ./bookings
import ./depots { Depot }
import ./main { play }
import ./people { invited }
import ./outlook
import ./records { Details, Outcome }
import ./reset
import ./run_log
import ./runs
import ./sample
import ./scene { Company, company, march }
import ./trailers

// This fails if a dispatcher can use what's only for fleet managers, or if someone who has left can
// use anything. It finds each export by itself.
test "each route keeps users apart" with scenarios {
  set_time_limit(5m)
  access_test.run(play, set_up_users, [:shared("/*")])  // Everyone works on the same board.
}

// The test above lets a `:shared` route send anything. This one plays a scene twice, changing only
// a secret, and fails if any route then sends an outsider something different.
test "only a manager can tell what someone's email address is" with scenarios {
  set_time_limit(5m)
  two_worlds.run(play, worlds => {
    (admin, (bo, _)) = (signed_in("admin"), invited("bo"))
    admin.send(Server.sample.load())
    expect bo.send(Server.sample.load()) fails e and e.kind is :forbidden
    _ = worlds.secretly_either(
      owner: admin,
      outsiders: [bo, anonymous()],
      () => admin.post_call(Server.people.invite("Ann", "ann@example.com", :dispatcher)),
      () => admin.post_call(Server.people.invite("Ann", "amy@example.com", :dispatcher)),
    )
  })
}

// Once Ann has worked, the board, the log and a colleague's refusals all have reason to name her.
test "a dispatcher can't tell a colleague's email address from the runs that she has recorded"
    with scenarios {
  set_time_limit(5m)

  // An outsider would be made to replay Ann's own sign-in, password and all. So that route is left
  // out, and the scene has Bo guess at it instead.
  two_worlds.run(
    play,
    worlds => {
      firm = company()
      for number in ["T-1", "T-2"] { firm.add_trailer(number, "Tokyo", "Osaka", 20) }
      (bo, stale_load) = (firm.dispatcher("bo", "Tokyo"), firm.load("T-1", "Osaka"))
      _ = worlds.secretly_either(
        owner: firm.manager,
        outsiders: [bo, anonymous()],
        () => put_ann_to_work(firm, "ann"),
        () => put_ann_to_work(firm, "amy"),
      )

      expect bo.send(stale_load) fails e and e.kind is :invalid
      for run in bo.send(Server.run_log.page(none, none)).runs {
        outcome: Outcome = if run.ended is none { :arrived } else { :canceled }
        expect bo.send(Server.runs.end(run.id, outcome)) fails _
      }

      inspection = Server.trailers.record_inspection(firm.seen("T-2"), march(30))
      for call in [Server.sample.load(), inspection] {
        expect bo.send(call) fails e and e.kind is :forbidden
      }

      expect bo.send(Server.account.sign_in("ann@example.com", "a-wrong-guess")) fails _
    },
    except: ["POST /_calls/account/sign_in"],
  )
}

// She cancels one run, and leaves another on the road.
fn put_ann_to_work(firm: Company, mailbox: Str) -> Reply {
  since = checkpoint()
  tokyo = firm.depot("Tokyo")
  firm.manager.send(Server.people.invite("Ann", "{mailbox}@example.com", :dispatcher, tokyo))
  anonymous().send(Server.reset.set_password(mailed_code(mailbox, since), "a-password"))
  ann = signed_in(mailbox)
  ann.send(firm.load("T-2", "Nagoya"))
  ann.send(Server.runs.end(firm.run_of("T-2"), :canceled))
  ann.post_call(firm.load("T-1", "Nagoya"))
}

const for_visitors = "/_calls/account/sign_in /_calls/reset/* /_calls/session /_calls/sign_out"

// What a dispatcher may use is listed after `except`, so a route that's added later is refused too.
const only_for_managers = """
  /_calls/* except {for_visitors} /_calls/account/*
  /_calls/depots/list /_calls/trailers/list /_calls/trailers/one /_calls/calendar/today
  /_calls/runs/* /_calls/board/of_depot /_calls/run_log/page /_calls/changes/of_trailer
  /_calls/bookings/* /_calls/keeping/* /_calls/plan/current
  """

// This is called for each of two users, on one server.
fn set_up_users(name: Str) -> Customer {
  ((user, _), (signed_out, _), admin) = (invited(name), invited("old-{name}"), signed_in("admin"))
  expect signed_out.post("/_calls/sign_out", "").status() == 204
  (leaver, leaver_id) = invited("left-{name}", :manager)
  admin.send(Server.people.set_disabled(leaver_id, true))
  use_every_route(name, admin)
  Customer {
    people: [copy admin, copy user],
    refused: [
      (signed_out, "/_calls/account/me"),
      (leaver, "/_calls/* except {for_visitors}"),
      (user, only_for_managers),
    ],
  }
}

// The test learns from these calls how to make each route work.
fn use_every_route(name: Str, manager: TestClient) {
  spare = manager.send(Server.depots.add("{name} spare"))
  _ = manager.send(Server.depots.rename(spare, Edit.of("{name} spare", "{name} old")))
  manager.send(Server.depots.move(spare, none))
  manager.send(Server.depots.close(Seen.of(Depot {
    id: spare,
    name: "{name} old",
    is_between: false,
  })))

  home = manager.send(Server.depots.add("{name} home"))
  details = Details { number: name, home, inspection: march(20) }
  away = manager.send(Server.depots.add("{name} away"))
  id = manager.send(Server.trailers.add(details, away))
  seen = Seen.of(outlook.Trailer { id, details, place: :standing(away) })
  firm = Company { manager, depots: Map() }
  manager.send(Server.people.set_desk(manager.send(Server.account.me()).id, away))
  booking = manager.send(Server.bookings.book(away, home, march(1)))
  manager.send(firm.keeping(booking, name))
  manager.send(firm.letting_go(booking, name))
  for departure in [
    Server.runs.send_booked(booking, seen, none),
    Server.runs.send_load(seen, none, home),
    Server.runs.send_empty(seen, none, home),
    Server.runs.send_home(seen, none),
  ] {
    manager.send(departure)
    manager.send(Server.runs.end(firm.run_of(name), :canceled))
  }

  manager.send(Server.bookings.cancel(booking))
  manager.send(Server.trailers.correct_place(seen, home))
  manager.send(Server.trailers.record_inspection(firm.seen(name), march(30)))
}
