// These call the server directly, as anyone could.
import tasks
import server/scenarios { anonymous, kill, start }
import ./account { joined }
import ./fixtures {
  cars_and_family, dealt_in, draft_study, handing_in, lay_out, open_study, researcher, seen_study,
  sort_of, take_part,
}
import ./main { play }
import ./studies

with scenarios

test "a participant keeps one hand, even after a restart, and is sent only those cards" {
  play(() => {
    id = open_study(researcher(), hand_size: 3)
    ann = dealt_in(id, "ann")
    lay_out(ann, id, cars_and_family)
    before = ann.send(Server.sorting.desk(id))
    kill()
    start([])
    ann.send(Server.sorting.begin(id))
    expect ann.send(Server.sorting.desk(id)) == before and before.cards.size == 3
  })
}

test "people who begin at the same time are dealt different cards" {
  play(() => {
    simulate(only: [], () => {
      id = open_study(researcher(), hand_size: 2)
      people = [joined("ann"), joined("bo")]
      _ = tasks.map_index(4, i => people[i % 2].post_call(Server.sorting.begin(id)))
      expect people.flat_map(person => sort_of(person, id).hand.keys()).sorted() == [0, 1, 2, 3]
    })
  })
}

test "nobody takes part in a draft, in their own study, or without an account" {
  play(() => {
    (rita, ann) = (researcher(), joined("ann"))
    (draft, open) = (draft_study(rita), open_study(rita))
    expect ann.send(Server.sorting.begin(draft)) fails e and e.kind is :not_found
    expect ann.send(Server.sorting.offers()).map(offer => offer.id) == [open]
    expect rita.send(Server.sorting.begin(open)) fails e and e.message.contains("your own study")
    expect rita.send(Server.sorting.offers()).is_empty()
    expect anonymous().send(Server.sorting.begin(open)) fails e and e.kind is :signed_out
  })
}

test "a sort is only handed in once it's finished, and as it was seen" {
  play(() => {
    id = open_study(researcher())
    ann = dealt_in(id, "ann")
    too_early = handing_in(ann, id)
    expect ann.send(too_early) fails e and e.message == "You still have 4 cards to sort."
    expect ann.send(Server.sorting.arrange(id, :place(4, "0", none))) fails e
      and e.message == "That card or pile isn't in your sort."
    lay_out(ann, id, cars_and_family)
    expect ann.send(too_early) fails e and e.code == "changed_elsewhere"
    ann.send(handing_in(ann, id))
    expect ann.send(Server.sorting.arrange(id, :pick_up(0))) fails e
      and e.message.contains("Take it back")
  })
}

test "deleting a study deletes its sorts, and no others" {
  play(() => {
    rita = researcher()
    (deleted, kept) = (open_study(rita), open_study(rita))
    (ann, bo) = (take_part(deleted, "ann", cars_and_family), take_part(kept, "bo", cars_and_family))
    rita.send(Server.studies.delete(seen_study(rita, deleted)))
    expect ann.send(Server.sorting.desk(deleted)) fails e and e.kind is :not_found
    expect sort_of(bo, kept).is_handed_in
  })
}
