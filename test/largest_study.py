#!/usr/bin/env python3
"""Runs a study with the most cards and the largest hands through the built server.

Everyone sorts card N into the pile "Topic N mod 10", so the right answers are known. The
last people set aside their odd cards instead.
"""
import itertools
from support.server import join, running, signed_in

CARDS, HAND, PEOPLE, UNSURE = 150, 40, 8, 2


def take_part(number, study_id):
    """Sorts a hand, hands it in, and returns the cards in piles and those that are set aside."""
    person = join(number)
    person.call("sorting/begin", study_id=study_id)
    hand = person.call("sorting/desk", study_id=study_id)["sort"]["hand"]
    unknown = {card for card in hand if card % 2 and number >= PEOPLE}
    steps = [{"place": [card, str(card % 10), None]} for card in hand]
    steps += [{"rename": [str(n), f"Topic {n}"]} for n in {card % 10 for card in hand}]
    steps += [{"set_aside": card} for card in unknown]
    for step in steps:
        person.call("sorting/arrange", study_id=study_id, step=step)
    seen = person.call("sorting/desk", study_id=study_id)["sort"]
    person.call("sorting/hand_in", study_id=study_id, seen=seen)
    return set(hand) - unknown, unknown


def run_study():
    admin = signed_in("admin")
    study_id = admin.call("studies/create", details=dict(title="Large", instructions="", hand_size=HAND))
    lines = [f"Card {card} ".ljust(80, "é") + "|" + "é" * 160 for card in range(CARDS)]
    admin.call("cards/add", study_id=study_id, lines="\n".join(lines))
    admin.call("studies/open", seen=admin.call("studies/one", id=study_id))
    hands, unknowns = zip(*(take_part(number, study_id) for number in range(PEOPLE + UNSURE)))
    admin.call("studies/close", id=study_id, shown=admin.call("progress/so_far", study_id=study_id))

    found = admin.call("results/similarities", study_id=study_id)
    assert found["set_aside_by"] == [sum(card in unknown for unknown in unknowns) for card in range(CARDS)]
    tallies = found["tallies"]
    for a, b in itertools.product(range(CARDS), repeat=2):
        dealt = sum(a in hand and b in hand for hand in hands)
        assert tallies[a][b] == {"dealt": dealt, "together": dealt if a % 10 == b % 10 else 0}, (a, b)
    headings = admin.call("menus/one", study_id=study_id)["headings"]
    assert headings == [f"Topic {card % 10}" for card in range(CARDS)], headings


with running():
    run_study()
