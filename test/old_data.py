#!/usr/bin/env python3
"""Starts the built server on data from before cards could be set aside.

That has a closed study with some cleaning, and an open one with an unfinished sort. The old release
made old_data/ by running this with --record, so don't record it again with a later one.
"""
import glob, json, pathlib, sys, tarfile
from support.server import join, running, signed_in

RECORDED = pathlib.Path(__file__).parent / "old_data"
CARDS = "Pay income tax\nPay property tax\nClaim child benefit\nGet help with rent"
PLANS = [  # the name of each card's pile
    ["Tax", "Tax", "Benefits", "Benefits"],
    ["Taxes", "Taxes", "Other", "Other"],
    ["Tax", "Home", "Benefits", "Home"],
    ["stuff", "stuff", "stuff", "stuff"],
]


def open_study(admin):
    study_id = admin.call("studies/create", details=dict(title="Money", instructions="", hand_size=4))
    admin.call("cards/add", study_id=study_id, lines=CARDS)
    admin.call("studies/open", seen=admin.call("studies/one", id=study_id))
    return study_id


def lay_out(person, study_id, plan):
    person.call("sorting/begin", study_id=study_id)
    for card, name in enumerate(plan):
        for step in {"place": [card, name, None]}, {"rename": [name, name]}:
            person.call("sorting/arrange", study_id=study_id, step=step)


def sort_of(person, study_id):
    return person.call("sorting/desk", study_id=study_id)["sort"]


def results(admin, study_id):
    query = dict(search="", filter="", sort="", page=1, page_size=25)
    return dict(
        progress=admin.call("progress/so_far", study_id=study_id),
        table=admin.call("results/similarities", study_id=study_id),
        menu=admin.call("menus/one", study_id=study_id),
        names=admin.call("name_list/page", study_id=study_id, query=query)["rows"],
        sorts=admin.call("sort_list/page", study_id=study_id, query=query)["rows"],
    )


def record():
    with running():
        admin = signed_in("admin")
        closed_id, open_id = open_study(admin), open_study(admin)
        people = [join(number) for number in range(len(PLANS))]
        for person, plan in zip(people, PLANS):
            lay_out(person, closed_id, plan)
            person.call("sorting/hand_in", study_id=closed_id, seen=sort_of(person, closed_id))
        admin.call("studies/close", id=closed_id, shown=admin.call("progress/so_far", study_id=closed_id))
        admin.call("sort_list/leave_out_below", study_id=closed_id, fewest_piles=2)
        admin.call("name_list/merge", study_id=closed_id, names=["Tax", "Taxes"], heading="Taxes")
        admin.call("name_list/set_struck", study_id=closed_id, name="Other", is_struck=True)
        lay_out(people[0], open_id, PLANS[0][:3])
        shown = dict(closed_id=closed_id, results=results(admin, closed_id))
        shown |= dict(open_id=open_id, sort=sort_of(people[0], open_id))
    (RECORDED / "shown.json").write_text(json.dumps(shown) + "\n")
    with tarfile.open(RECORDED / "data.tar.xz", "w:xz") as archive:
        for path in glob.glob("data/state.*"):
            archive.add(path)


def check():
    shown = json.loads((RECORDED / "shown.json").read_text())
    pathlib.Path("data").mkdir(mode=0o700)
    with tarfile.open(RECORDED / "data.tar.xz") as archive:
        for member in archive:
            pathlib.Path(member.name).write_bytes(archive.extractfile(member).read())

    with running():
        found = results(signed_in("admin"), shown["closed_id"])
        assert found["table"].pop("set_aside_by") == [0, 0, 0, 0]
        assert [sort.pop("set_aside") for sort in found["sorts"]] == [[], [], [], []]
        assert found == shown["results"], found

        person, study_id = signed_in("p0"), shown["open_id"]
        assert sort_of(person, study_id) == shown["sort"] | dict(set_aside=[])
        person.call("sorting/arrange", study_id=study_id, step={"set_aside": 3})
        person.call("sorting/hand_in", study_id=study_id, seen=sort_of(person, study_id))
        assert sort_of(person, study_id) == shown["sort"] | dict(set_aside=[3], is_handed_in=True)


if sys.argv[1:] == ["--record"]:
    record()
else:
    check()
