#!/usr/bin/env python3
"""Has 5,000 people hand in the largest sorts there can be, 500 more make just one pile, and 500
set every card aside. It then uses all of the results, and cleans them.

It takes a few minutes, so the gate doesn't run it:  stet build && slow/crowded_study.py tmp/main
"""
import concurrent.futures, math, multiprocessing, os, pathlib, socket, sys, tempfile

sys.path.append(str(pathlib.Path(__file__).resolve().parent.parent / "test"))
from support.server import Client, running
from support.studies import close_study, deal, hand_in, lay_out, open_study, regroup, table_query

CARDS, HAND, CAREFUL, CARELESS, UNSURE = 150, 40, 5000, 500, 500
PEOPLE = CAREFUL + CARELESS + UNSURE
PAGE_SIZE = 1000


def address_of(number):
    """One address may only sign up so many people in an hour."""
    return f"127.0.1.{number % 200 + 1}"


def ask_for_code(server, number):
    server.ask_to_join(number, address=address_of(number))


def take_part(server, study_id, number, code):
    """Puts each card in a pile of its own, with a name of the most bytes that nobody else uses.

    Those who are careless put them all in "stuff", and those who are unsure then set them aside.
    """
    person = server.ask_to_join(number, code, address=address_of(number))
    hand = deal(person, study_id)
    if number < CAREFUL:
        piles = {card: (str(card).zfill(36), f"{number} {card} ".ljust(60, "\U00010400")) for card in hand}
    else:
        piles = {card: ("all", "stuff") for card in hand}
    lay_out(person, study_id, piles, unknown=hand if number >= CAREFUL + CARELESS else [])
    hand_in(person, study_id)


def fill_study(server):
    study_id = open_study(server.signed_in("admin"), "Crowded", [f"Card {card}" for card in range(CARDS)], HAND)
    with multiprocessing.Pool(8) as pool:
        pool.starmap(ask_for_code, [(server, number) for number in range(PEOPLE)])
        codes = server.mailed_codes(range(PEOPLE))
        pool.starmap(take_part, [(server, study_id, number, code) for number, code in enumerate(codes)])
    return study_id


def query(**choices):
    return table_query(page_size=PAGE_SIZE, **choices)


def every_row(admin, export, study_id, sort=""):
    def fetch(page):
        client = Client(admin.server, cookie=admin.cookie)
        return client.call(export, study_id=study_id, query=query(sort=sort, page=page))

    pages = range(1, math.ceil(fetch(1)["total"] / PAGE_SIZE) + 1)
    with concurrent.futures.ThreadPoolExecutor(4) as pool:
        return [row for found in pool.map(fetch, pages) for row in found["rows"]]


def leave_out_careless(admin, study_id):
    admin.call("sort_list/leave_out_below", study_id=study_id, fewest_piles=2)
    sorts = every_row(admin, "sort_list/page", study_id, sort="pile_count")
    assert sorted(sort["number"] for sort in sorts) == list(range(1, PEOPLE + 1))
    marks = [(sort["pile_count"], len(sort["set_aside"]), sort["is_left_out"]) for sort in sorts]
    assert marks == [(0, HAND, True)] * UNSURE + [(1, 0, True)] * CARELESS + [(HAND, 0, False)] * CAREFUL
    for step, left_out in ("put_back", UNSURE + CARELESS - 1), ("leave_out", UNSURE + CARELESS):
        admin.call(f"sort_list/{step}", study_id=study_id, number=sorts[0]["number"])
        assert admin.call("progress/so_far", study_id=study_id)["left_out"] == left_out


def use_results(admin, study_id):
    """Makes each call by which a researcher reads all of a study's sorts."""
    assert admin.call("studies/mine")[0]["handed_in"] == PEOPLE
    assert admin.call("progress/so_far", study_id=study_id)["handed_in"] == PEOPLE
    close_study(admin, study_id)

    def totals():
        found = admin.call("results/similarities", study_id=study_id)
        pairs = [sum(tally[count] for row in found["tallies"] for tally in row) for count in ("dealt", "together")]
        return pairs + [sum(found["set_aside_by"])]

    def menu():
        return admin.call("menus/one", study_id=study_id)

    def regrouped():
        regroup(admin, study_id)
        return menu()

    never_cleaned = menu()
    assert totals() == [(CAREFUL + CARELESS) * HAND * HAND, CAREFUL * HAND + CARELESS * HAND * HAND, UNSURE * HAND]
    leave_out_careless(admin, study_id)
    assert totals() == [CAREFUL * HAND * HAND, CAREFUL * HAND, 0]

    proposed = regrouped()
    first = proposed["headings"][0]
    assert len(set(proposed["headings"])) == CARDS
    admin.call("menus/move_card", study_id=study_id, card=1, heading=first)
    admin.call("menus/split_off", study_id=study_id, card=1)
    choices = admin.call("menus/choices", study_id=study_id, heading=first, query=query(page=PEOPLE))
    assert choices["total"] == admin.call("results/similarities", study_id=study_id)["tallies"][0][0]["dealt"] - 1
    other = choices["rows"][-1]["heading"]
    admin.call("menus/choose_heading", study_id=study_id, current=first, chosen=other)
    admin.call("menus/regroup", study_id=study_id, seen=[other] + proposed["headings"][1:], agreement=40)
    assert menu() == proposed

    names = [row["heading"] for row in every_row(admin, "name_list/page", study_id)]
    assert len(names) == len(set(names)) == CAREFUL * HAND
    merged = list({first, *names[:1000]})
    admin.call("name_list/merge", study_id=study_id, names=merged, heading=first)
    admin.call("name_list/set_struck", study_id=study_id, name=first, is_struck=True)
    found = admin.call("name_list/page", study_id=study_id, query=query(search=first))["rows"][0]
    assert found["is_struck"] and len(found["members"]) == len(merged) - 1
    assert not set(regrouped()["headings"]) & set(merged)

    admin.call("name_list/set_struck", study_id=study_id, name=first, is_struck=False)
    admin.call("name_list/separate", study_id=study_id, name=first)
    admin.call("sort_list/put_back_all", study_id=study_id)
    assert regrouped() == never_cleaned
    admin.call("studies/delete", seen=admin.call("studies/one", id=study_id))


def main(program):
    with socket.create_server(("127.0.0.1", 0)) as spare:
        port = spare.getsockname()[1]
    with running(program, port, timeout=90) as server:
        study_id = fill_study(server)
        use_results(server.signed_in("admin"), study_id)


if __name__ == "__main__":
    program = os.path.abspath(sys.argv[1])
    with tempfile.TemporaryDirectory() as folder:
        os.chdir(folder)
        main(program)
    print("passed")
