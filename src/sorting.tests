// These call the server directly, as anyone could.
import tasks
import server/scenarios { anonymous, kill, start }
import ./account { joined }
import ./fixtures {
  cars_and_family, closing, dealt_in, draft_study, handing_in, lay_out, money_cards, open_study,
  researcher, seen_study, sort_of, take_part,
}
import ./main { play }
import ./studies

with scenarios

test "a participant keeps one hand, even after a restart, and is sent only those cards" {
  play(() => {
    id = open_study(researcher(), hand_size: 3)
    ann = dealt_in(id, "ann")
    lay_out(ann, id, cars_and_family)
    before = ann.send(Server.sorting.desk(id))
    kill()
    start([])
    ann.send(Server.sorting.begin(id))
    expect ann.send(Server.sorting.desk(id)) == before and before.cards.size == 3
  })
}

test "people who begin at the same time are dealt different cards" {
  play(() => {
    simulate(only: [], () => {
      id = open_study(researcher(), hand_size: 2)
      people = [joined("ann"), joined("bo")]
      _ = tasks.map_index(4, i => people[i % 2].post_call(Server.sorting.begin(id)))
      expect people.flat_map(person => sort_of(person, id).hand.keys()).sorted() == [0, 1, 2, 3]
    })
  })
}

test "cards that were set aside aren't dealt again any sooner" {
  play(() => {
    id = open_study(researcher(), hand_size: 2)
    ann = dealt_in(id, "ann")
    unknown = sort_of(ann, id).hand
    for card in unknown { ann.send(Server.sorting.arrange(id, :set_aside(card))) }
    ann.send(handing_in(ann, id))

    // Bo's unfinished sort weighs less than Ann's, so Cy gets his cards too.
    for name in ["bo", "cy"] {
      expect not sort_of(dealt_in(id, name), id).hand.has_any(unknown)
    }
  })
}

test "nobody takes part in a draft, in their own study, or without an account" {
  play(() => {
    (rita, ann) = (researcher(), joined("ann"))
    (draft, open) = (draft_study(rita), open_study(rita))
    expect ann.send(Server.sorting.begin(draft)) fails e and e.kind is :not_found
    expect ann.send(Server.sorting.offers()).map(offer => offer.id) == [open]
    expect rita.send(Server.sorting.begin(open)) fails e and e.message.contains("your own study")
    expect rita.send(Server.sorting.offers()).is_empty()
    expect anonymous().send(Server.sorting.begin(open)) fails e and e.kind is :signed_out
  })
}

test "a sort is only handed in once it's finished, and as it was seen" {
  play(() => {
    id = open_study(researcher())
    ann = dealt_in(id, "ann")
    too_early = handing_in(ann, id)
    expect ann.send(too_early) fails e and e.message == "You still have 4 cards to sort."
    expect ann.send(Server.sorting.arrange(id, :place(4, "0", none))) fails e
      and e.message == "That card or pile isn't in your sort."
    lay_out(ann, id, cars_and_family)
    expect ann.send(too_early) fails e and e.code == "changed_elsewhere"
    ann.send(handing_in(ann, id))
    expect ann.send(Server.sorting.arrange(id, :pick_up(0))) fails e
      and e.message.contains("Take it back")
  })
}

test "a card that's set aside is done with, until it's brought back" {
  again = each(Step.set_aside(3), Step.place(3, "1", none))
  play(() => {
    id = open_study(researcher(), money_cards)
    ann = dealt_in(id, "ann")
    lay_out(ann, id, [("Tax", [0, 1])])
    ann.send(Server.sorting.arrange(id, :set_aside(3)))
    expect ann.send(handing_in(ann, id)) fails e and e.message == "You still have 1 card to sort."
    kill()
    start([])
    expect sort_of(ann, id).set_aside.keys() == [3]

    lay_out(ann, id, [("Tax", [0, 1]), ("Benefits", [2])])
    ann.send(handing_in(ann, id))
    ann.send(Server.sorting.take_back(id))
    expect sort_of(ann, id).set_aside.keys() == [3]
    ann.send(Server.sorting.arrange(id, :pick_up(3)))
    expect ann.send(handing_in(ann, id)) fails e and e.message == "You still have 1 card to sort."
    ann.send(Server.sorting.arrange(id, again))
    ann.send(handing_in(ann, id))
  })
}

test "setting aside a pile's last card removes the pile, and the card can then go in another" {
  play(() => {
    id = open_study(researcher(), money_cards)
    bo = dealt_in(id, "bo")
    lay_out(bo, id, [("Tax", [0, 1]), ("Rent", [3])])
    bo.send(Server.sorting.arrange(id, :set_aside(3)))
    expect sort_of(bo, id).piles.map(pile => pile.name) == ["Tax"]
    bo.send(Server.sorting.arrange(id, :place(3, "0", none)))
    sort = sort_of(bo, id)
    expect sort.piles.map(pile => pile.cards) == [[0, 1, 3]] and sort.set_aside.is_empty()
  })
}

test "only a card of the hand is set aside or brought back, while the sort can be changed" {
  step = each(Step.set_aside(0), Step.pick_up(3))
  play(() => {
    rita = researcher()
    id = open_study(rita, money_cards)
    ann = take_part(id, "ann", [("Tax", [0, 1])], unknown: [2, 3])
    bo = take_part(id, "bo", [("Tax", [0, 1])], unknown: [2, 3])
    expect ann.send(Server.sorting.arrange(id, step)) fails e and e.message.contains("Take it back")
    bo.send(Server.sorting.take_back(id))
    rita.send(closing(rita, id))
    expect bo.send(Server.sorting.arrange(id, step)) fails e and e.message.contains("has closed")

    small = open_study(rita, money_cards, hand_size: 3)
    ann.send(Server.sorting.begin(small))
    not_dealt = 6 - sort_of(ann, small).hand.keys().sum()
    expect ann.send(Server.sorting.arrange(small, :set_aside(not_dealt))) fails e
      and e.message == "That card or pile isn't in your sort."
  })
}

test "moves that race leave each card in one place" {
  steps: List<Step> = [:set_aside(0), :place(0, "a", none), :set_aside(1), :set_aside(2)]
  play(() => {
    id = open_study(researcher())
    ann = dealt_in(id, "ann")
    simulate(
      only: [],
      () => tasks.map_index(4, i => ann.send(Server.sorting.arrange(id, steps[i]))),
    )
    sort = sort_of(ann, id)
    expect (sort.set_aside.keys() + sort.piles.flat_map(pile => pile.cards)).sorted() == [0, 1, 2]
  })
}

test "deleting a study deletes its sorts, and no others" {
  play(() => {
    rita = researcher()
    (deleted, kept) = (open_study(rita), open_study(rita))
    (ann, bo) = (take_part(deleted, "ann", cars_and_family), take_part(kept, "bo", cars_and_family))
    rita.send(Server.studies.delete(seen_study(rita, deleted)))
    expect ann.send(Server.sorting.desk(deleted)) fails e and e.kind is :not_found
    expect sort_of(bo, kept).is_handed_in
  })
}
