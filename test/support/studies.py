"""The steps of a study. Each takes the Client of whoever does it."""

MONEY_CARDS = ["Pay income tax", "Pay property tax", "Claim child benefit", "Get help with rent"]


def open_study(researcher, title, cards, hand_size):
    """Returns the study's id."""
    study_id = researcher.call("studies/create", details=dict(title=title, instructions="", hand_size=hand_size))
    researcher.call("cards/add", study_id=study_id, lines="\n".join(cards))
    researcher.call("studies/open", seen=researcher.call("studies/one", id=study_id))
    return study_id


def close_study(researcher, study_id):
    researcher.call("studies/close", id=study_id, shown=researcher.call("progress/so_far", study_id=study_id))


def regroup(researcher, study_id):
    seen = researcher.call("menus/one", study_id=study_id)["headings"]
    researcher.call("menus/regroup", study_id=study_id, seen=seen, agreement=40)


def table_query(search="", sort="", page=1, page_size=25):
    return dict(search=search, filter="", sort=sort, page=page, page_size=page_size)


def sort_of(person, study_id):
    return person.call("sorting/desk", study_id=study_id)["sort"]


def deal(person, study_id):
    """Returns their hand."""
    person.call("sorting/begin", study_id=study_id)
    return sort_of(person, study_id)["hand"]


def lay_out(person, study_id, piles, unknown=()):
    """`piles` gives each card the id and the name of its pile. The `unknown` cards are then set aside."""
    steps = [{"place": [card, pile_id, None]} for card, (pile_id, _) in piles.items()]
    steps += [{"rename": pile} for pile in dict.fromkeys(piles.values())]
    steps += [{"set_aside": card} for card in unknown]
    for step in steps:
        person.call("sorting/arrange", study_id=study_id, step=step)


def hand_in(person, study_id):
    person.call("sorting/hand_in", study_id=study_id, seen=sort_of(person, study_id))
