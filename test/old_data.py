#!/usr/bin/env python3
"""Starts the built server on data from before cards could be set aside.

That has a closed study with some cleaning, and an open one with an unfinished sort. The old release
made old_data/ by running this with --record, so don't record it again with a later one.
"""
import glob, json, pathlib, sys, tarfile
from support.server import running
from support.studies import MONEY_CARDS, close_study, deal, hand_in, lay_out, open_study, sort_of, table_query

RECORDED = pathlib.Path(__file__).parent / "old_data"
PLANS = [  # the name of each card's pile
    ["Tax", "Tax", "Benefits", "Benefits"],
    ["Taxes", "Taxes", "Other", "Other"],
    ["Tax", "Home", "Benefits", "Home"],
    ["stuff", "stuff", "stuff", "stuff"],
]


def follow_plan(person, study_id, plan):
    deal(person, study_id)
    lay_out(person, study_id, {card: (name, name) for card, name in enumerate(plan)})


def results(admin, study_id):
    return dict(
        progress=admin.call("progress/so_far", study_id=study_id),
        table=admin.call("results/similarities", study_id=study_id),
        menu=admin.call("menus/one", study_id=study_id),
        names=admin.call("name_list/page", study_id=study_id, query=table_query())["rows"],
        sorts=admin.call("sort_list/page", study_id=study_id, query=table_query())["rows"],
    )


def record():
    with running() as server:
        admin = server.signed_in("admin")
        closed_id, open_id = (open_study(admin, "Money", MONEY_CARDS, 4) for _ in range(2))
        people = [server.join(number) for number in range(len(PLANS))]
        for person, plan in zip(people, PLANS):
            follow_plan(person, closed_id, plan)
            hand_in(person, closed_id)
        close_study(admin, closed_id)
        admin.call("sort_list/leave_out_below", study_id=closed_id, fewest_piles=2)
        admin.call("name_list/merge", study_id=closed_id, names=["Tax", "Taxes"], heading="Taxes")
        admin.call("name_list/set_struck", study_id=closed_id, name="Other", is_struck=True)
        follow_plan(people[0], open_id, PLANS[0][:3])
        shown = dict(closed_id=closed_id, results=results(admin, closed_id))
        shown |= dict(open_id=open_id, sort=sort_of(people[0], open_id))
    (RECORDED / "shown.json").write_text(json.dumps(shown) + "\n")
    with tarfile.open(RECORDED / "data.tar.xz", "w:xz") as archive:
        for path in glob.glob("data/state.*"):
            archive.add(path)


def check():
    shown = json.loads((RECORDED / "shown.json").read_text())
    pathlib.Path("data").mkdir(mode=0o700)
    with tarfile.open(RECORDED / "data.tar.xz") as archive:
        for member in archive:
            pathlib.Path(member.name).write_bytes(archive.extractfile(member).read())

    with running() as server:
        found = results(server.signed_in("admin"), shown["closed_id"])
        assert found["table"].pop("set_aside_by") == [0, 0, 0, 0]
        assert [sort.pop("set_aside") for sort in found["sorts"]] == [[], [], [], []]
        assert found == shown["results"], found

        person, study_id = server.signed_in("p0"), shown["open_id"]
        assert sort_of(person, study_id) == shown["sort"] | dict(set_aside=[])
        lay_out(person, study_id, {}, unknown=[3])
        hand_in(person, study_id)
        assert sort_of(person, study_id) == shown["sort"] | dict(set_aside=[3], is_handed_in=True)


if sys.argv[1:] == ["--record"]:
    record()
else:
    check()
