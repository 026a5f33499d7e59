#!/usr/bin/env python3
# With 3,000 trailers and 1,000 waiting loads, a board's reply takes under a second. The trailers all
# tie, and share one yard, so that each load has to weigh every one of them.
import datetime, time
from built_server import call, run


# The other scripts run beside this one, so the quickest of three tries counts.
def timed(label, fetch):
    times = []
    for _ in range(3):
        start = time.monotonic()
        result = fetch()
        times.append(time.monotonic() - start)
    print(f"{label}: {min(times) * 1000:.0f} ms")
    assert min(times) < 1, f"{label} took too long"
    return result


def check():
    me, today = call("account/me")["id"], datetime.date.fromisoformat(call("calendar/today"))
    day = lambda days: str(today + datetime.timedelta(days))
    names = ["Tokyo", "Shizuoka", "Nagoya", "Osaka"]
    tokyo, _, nagoya, osaka = [call("depots/add", name=name) for name in names]
    for number in range(3000):
        details = {"number": f"品川 100 あ {number}", "home": tokyo, "inspection": day(90)}
        call("trailers/add", details=details, standing_at=None)

    # The loads are a day apart at most, so no trailer can take two.
    for depot in [tokyo, nagoya]:
        call("people/set_desk", id=me, depot=depot)
        for count in range(500):
            load = {"from": depot, "to": osaka, "day": day(13 + count % 2), "cargo": "米" * 200}
            call("bookings/book", **load)

    def board_of(depot):
        return call("board/of_depot", id=depot, to=osaka), call("plan/current", depot=depot)

    board, plan = timed("Tokyo's board and its plan", lambda: board_of(tokyo))
    assert len(board["ranking"]["suggested"]) == 3000
    assert (len(plan["loads"]), len(plan["empty_runs"]), len(plan["next_runs"])) == (500, 500, 1000)

    plan = timed("the highway's plan", lambda: call("plan/current"))
    assert len({load["planned"]["trailer"]["id"] for load in plan["loads"]}) == 1000

    # Tokyo keeps the trailers that rank last, so the plan wouldn't have picked any of them.
    call("people/set_desk", id=me, depot=tokyo)
    loads = [load["id"] for load in plan["loads"] if load["from"]["id"] == tokyo]
    kept = [it["now"]["trailer"]["id"] for it in board["ranking"]["suggested"][-500:]]
    for load, trailer in zip(loads, kept):
        call("keeping/keep", seen={"load": load, "trailer": None}, trailer=trailer)

    board, plan = timed("the same board, with 500 kept", lambda: board_of(tokyo))
    assert [it["now"]["kept_for"]["id"] for it in board["ranking"]["suggested"][-500:]] == loads
    assert [load["planned"]["trailer"]["id"] for load in plan["loads"]] == kept
    assert (len(plan["empty_runs"]), len(plan["next_runs"])) == (500, 1000)


run(check)
