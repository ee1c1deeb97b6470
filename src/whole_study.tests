// Plays generated studies on the real server, and compares them with a plain model.
import server/scenarios { TestClient, kill, start }
import ../share/pair_tally { Tally }
import ./account { joined }
import ./fixtures { closing, handing_in, lay_out, open_study, researcher, sort_of }
import ./main { play }
import ./menus
import ./progress
import ./results
import ./sorting

with scenarios

const deck: List<Size> = [0, 1, 2, 3]

type OneOfTwo = Int where 0 <= it < 2
type OneOfThree = Int where 0 <= it < 3
type Place = Int where 0 <= it <= aside

const aside = 3

// `piles` has the pile that each of the four cards goes in if it's dealt, or else `aside`.
type Deed = sort(piles: [Place; 4], hands_in: Bool) | take_back | restart
data Turn { study: OneOfTwo, person: OneOfThree, deed: Deed }
type Turns = List<Turn> where it.size <= 10

// `piles` has none for a card that wasn't dealt, or was set aside.
data ModelSort { piles: List<Int?>, counts: Bool }

test "two studies at once give the results that a plain model does" (turns: Turns) {
  set_time_limit(2m)
  play(() => {
    rita = researcher()
    ids = [open_study(rita, hand_size: 3), open_study(rita, hand_size: 2)]
    people = [joined("ann"), joined("bo"), joined("cy")]
    var models = List.filled(2, Map<Int, ModelSort>())
    for Turn { study, person, deed } in turns {
      (id, client) = (ids[study], people[person])
      match deed {
        :sort(piles, hands_in) => {
          client.send(Server.sorting.begin(id))
          client.send(Server.sorting.take_back(id))
          lay_out(client, id, List.filled_by(3, pile => {
            (pile_name(id, person, pile), deck.filter(card => piles[card] == pile))
          }))

          hand = sort_of(client, id).hand
          unknown = hand.filter(card => piles[card] == aside)
          for card in unknown { client.send(Server.sorting.arrange(id, :set_aside(card))) }
          if hands_in { client.send(handing_in(client, id)) }

          known = hand.difference(unknown)
          dealt =
            List.filled_by(4, card => if known.has(card) { some(Int(piles[card])) } else { none })
          models[study][person] = ModelSort { piles: dealt, counts: hands_in }
        }
        :take_back => if edit models[study].get(person) is some(sort) {
          client.send(Server.sorting.take_back(id))
          sort.counts = false
        } else {
          expect client.send(Server.sorting.take_back(id)) fails e
            and e.message.contains("haven't been dealt")
        }
        :restart => {
          kill()
          start([])
        }
      }
    }

    for study, id in ids { close_and_compare(rita, id, models[study]) }
  })
}

fn pile_name(study_id: Str, person: Int, pile: Int) -> Text { "{study_id} {person} {pile}" }

fn close_and_compare(owner: TestClient, id: Str, model: Map<Int, ModelSort>) {
  counted = model.values().filter(sort => sort.counts)
  shown = owner.send(Server.progress.so_far(id))
  expect (shown.handed_in, shown.unfinished) == (counted.size, model.size - counted.size)
  sorted_by = deck.map(card => counted.count(sort => sort.piles[card] is not none))
  expect shown.cards.map(card => card.sorted_by) == sorted_by
  if sorted_by.sum() == 0 {
    expect owner.send(closing(owner, id)) fails e and e.message.starts_with("Nobody has")
    return
  }

  owner.send(closing(owner, id))
  tallies = owner.send(Server.results.similarities(id)).tallies
  var untested = 0
  for a in 0..4 {
    for b in 0..4 {
      dealt = counted.filter(sort => sort.piles[a] is not none and sort.piles[b] is not none)
      together = dealt.count(sort => sort.piles[a] == sort.piles[b])
      expect tallies[a][b] == Tally { dealt: dealt.size, together }
      if a < b and dealt.is_empty() { untested += 1 }
    }
  }

  expect (shown.tested_pairs, shown.untested_pairs) == (6 - untested, untested)

  headings = owner.send(Server.menus.one(id)).headings
  expect headings.size == 4
  for heading in headings {
    expect deck.any(
      card => headings[card] == heading and model.any((person, sort) => {
        sort.counts and sort.piles[card] is some(pile) and pile_name(id, person, pile) == heading
      })
    )
  }
}
