#!/usr/bin/env python3
"""Runs a study with the most cards and the largest hands through the built server.

Everyone sorts card N into the pile "Topic N mod 10", so the right answers are known. The
last people set aside their odd cards instead.
"""
import itertools
from support.server import running
from support.studies import close_study, deal, hand_in, lay_out, open_study

CARDS, HAND, PEOPLE, UNSURE = 150, 40, 8, 2


def take_part(server, number, study_id):
    """Sorts a hand, hands it in, and returns the cards in piles and those that are set aside."""
    person = server.join(number)
    hand = deal(person, study_id)
    unknown = {card for card in hand if card % 2 and number >= PEOPLE}
    lay_out(person, study_id, {card: (str(card % 10), f"Topic {card % 10}") for card in hand}, unknown)
    hand_in(person, study_id)
    return set(hand) - unknown, unknown


def run_study(server):
    admin = server.signed_in("admin")
    lines = [f"Card {card} ".ljust(80, "é") + "|" + "é" * 160 for card in range(CARDS)]
    study_id = open_study(admin, "Large", lines, HAND)
    hands, unknowns = zip(*(take_part(server, number, study_id) for number in range(PEOPLE + UNSURE)))
    close_study(admin, study_id)

    found = admin.call("results/similarities", study_id=study_id)
    assert found["set_aside_by"] == [sum(card in unknown for unknown in unknowns) for card in range(CARDS)]
    tallies = found["tallies"]
    for a, b in itertools.product(range(CARDS), repeat=2):
        dealt = sum(a in hand and b in hand for hand in hands)
        assert tallies[a][b] == {"dealt": dealt, "together": dealt if a % 10 == b % 10 else 0}, (a, b)
    headings = admin.call("menus/one", study_id=study_id)["headings"]
    assert headings == [f"Topic {card % 10}" for card in range(CARDS)], headings


with running() as server:
    run_study(server)
