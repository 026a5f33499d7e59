#!/usr/bin/env python3
# old_blanks.zip is a data folder from a release that didn't count U+2800 as blank. That's the whole
# number of one trailer, and the whole reason why L is on its way to Osaka.
import pathlib, shutil
from built_server import call, run


def check():
    [logged] = call("run_log/page")["runs"]
    assert (logged["number"], logged["purpose"]) == ("L", {"load_against_advice": "\u2800"})

    fleet = lambda: {it["trailer"]["details"]["number"]: it["trailer"] for it in call("trailers/list")}
    blank = fleet()["\u2800"]
    change = {"was": blank["details"], "now": blank["details"] | {"number": "M"}}
    call("trailers/update", id=blank["id"], change=change)
    assert sorted(fleet()) == ["L", "M"]

    # The rules don't ask again for the reason of a run that's only ending.
    osaka = call("depots/list")[-1]["id"]
    call("people/set_desk", id=call("account/me")["id"], depot=osaka)
    call("runs/end", id=logged["id"], outcome="arrived")
    assert fleet()["L"]["place"] == {"standing": osaka}


shutil.unpack_archive(pathlib.Path(__file__).with_suffix(".zip"), "data")
run(check)
