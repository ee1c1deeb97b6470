// Cleans generated studies on the real server, and compares them with a plain model.
import calls { ExportCall }
import extra/data_table { Query }
import server/scenarios { TestClient, kill, start }
import ../share/pair_tally { Tally }
import ./fixtures {
  Plan, closing, finished, listed, money_cards, open_study, regrouped, researcher, take_part,
  writers,
}
import ./main { play }
import ./menus
import ./name_list
import ./progress
import ./proposal
import ./results
import ./sort_list

with scenarios

const words: List<Text> = ["Benefits", "Cash", "Money", "Tax"]
const deck: List<Size> = [0, 1, 2, 3]
const aside = 4

type OneOfFour = Int where 0 <= it < 4

// The word on the pile that each card is in, or else `aside`.
type Place = Int where 0 <= it <= aside
type Sorter = [Place; 4]

// By chance alone, hardly anyone would set every card aside.
data Person { sorter: Sorter, luck: OneOfFour }
type People = List<Person> where 2 <= it.size <= 4

type Deed =
  | leave_out(sort: OneOfFour)
  | leave_out_below(piles: OneOfFour)
  | put_back(sort: OneOfFour)
  | put_back_all
  | merge(word: OneOfFour, into: OneOfFour)
  | separate(word: OneOfFour)
  | set_struck(word: OneOfFour, is_struck: Bool)
  | regroup
  | restart

type Deeds = List<Deed> where it.size <= 12

// `heads` has the word that each word is merged as, or else the word itself.
data Model {
  left_out: List<Bool>,
  heads: List<Int> = [0, 1, 2, 3],
  struck: List<Bool> = [false, false, false, false],
}

fn plan_of(sorter: Sorter, heads: [Int] = [0, 1, 2, 3]) -> Plan {
  piles: Plan = deck.map(word => (words[heads[word]], deck.filter(card => sorter[card] == word)))
  piles.filter(((_, held)) => not held.is_empty())
}

// Whether they put the card in a pile that has this word, or one that's merged as it.
fn Model.calls_it(self, sorter: Sorter, card: Size, word: Int) -> Bool {
  sorter[card] != aside and @heads[sorter[card]] == word
}

fn Model.counting(self, sorters: [Sorter]) -> List<Sorter> {
  deck.filter(at => at < sorters.size and not @left_out[at]).map(at => sorters[at])
}

fn Model.writers(self, sorters: [Sorter], word: Int) -> Int {
  @counting(sorters).count(sorter => deck.any(card => @calls_it(sorter, card, word)))
}

// Returns none if the deed should be refused.
fn Model.after(self, sorters: [Sorter], deed: Deed) -> Model? {
  var next = copy self
  match deed {
    :leave_out(sort) | :put_back(sort) => {
      if sort >= sorters.size { return none }
      next.left_out[sort] = deed is :leave_out(_)
    }
    :leave_out_below(piles) => for at, sorter in sorters {
      if deck.count(word => sorter.has(word)) < piles { next.left_out[at] = true }
    }
    :put_back_all => next.left_out.fill(false)
    :merge(word, into) => {
      if word == into or [word, into].any(it => @struck[it] or @writers(sorters, it) == 0) {
        return none
      }

      next.heads = @heads.map(head => if head == word { Int(into) } else { head })
    }
    :separate(word) => {
      if @struck[word] or @heads.count(head => head == word) < 2 { return none }
      for at in deck {
        if @heads[at] == word { next.heads[at] = at }
      }
    }
    :set_struck(word, is_struck) => {
      if @writers(sorters, word) == 0 { return none }
      next.struck[word] = is_struck
    }
    :regroup | :restart => {}
  }

  if next.left_out.has(false) { next } else { none }
}

fn call_for(id: Str, deed: Deed) -> ExportCall<()>? {
  match deed {
    :leave_out(sort) => Server.sort_list.leave_out(id, sort + 1)
    :leave_out_below(piles) => Server.sort_list.leave_out_below(id, piles)
    :put_back(sort) => Server.sort_list.put_back(id, sort + 1)
    :put_back_all => Server.sort_list.put_back_all(id)
    :merge(word, into) => Server.name_list.merge(id, [words[word], words[into]], words[into])
    :separate(word) => Server.name_list.separate(id, words[word])
    :set_struck(word, is_struck) => Server.name_list.set_struck(id, words[word], is_struck)
    :regroup | :restart => none
  }
}

test "any cleaning gives the results that a plain model does, and can be undone" (
  drawn: People,
  deeds: Deeds,
) {
  set_time_limit(2m)
  people: List<Sorter> = drawn.map(it => if it.luck == 2 { [aside; 4] } else { it.sorter })
  play(() => {
    rita = researcher()
    id = open_study(rita, money_cards)
    for at, sorter in people {
      take_part(
        id,
        "person{at}",
        plan_of(sorter),
        unknown: deck.filter(card => sorter[card] == aside),
      )
    }

    if people.all(sorter => plan_of(sorter).is_empty()) {
      expect rita.post_call(closing(rita, id)).status() == 400
      return
    }

    rita.send(closing(rita, id))
    (never_cleaned, as_written) = (rita.send(Server.menus.one(id)), listed(rita, id))
    sorters = as_written.map(sorter_of)
    expect sorters.map(it => "{it}").sorted() == people.map(it => "{it}").sorted()

    var model = Model { left_out: List.filled(sorters.size, false) }
    var proposed_with = copy model, headings = copy never_cleaned.headings
    for deed in deeds {
      if call_for(id, deed) is some(call) {
        next = model.after(sorters, deed)
        expect rita.post_call(call).status() == if next is none { 400 } else { 200 }
        if next is some(cleaned) { model = cleaned }
      } else if deed is :regroup and deck.all(word => model.writers(sorters, word) == 0) {
        expect regrouped(rita, id) fails e and e.kind is :invalid
      } else if deed is :regroup {
        (proposed_with, headings) = (copy model, regrouped(rita, id))
        rewritten = model.counting(sorters).map(sorter => finished(plan_of(sorter, model.heads)))
        struck = Set.of(deck.filter(word => model.struck[word]).map(word => words[word]))
        expect proposal.propose(4, rewritten, 40, struck)?.headings == headings
      } else {
        kill()
        start([])
      }

      menu = rita.send(Server.menus.one(id))
      expect menu.headings == headings and menu.has_cleaning_changed == (model != proposed_with)
      compare_menu(menu, model, sorters)
      compare_figures(rita, id, model, sorters)
      expect listed(rita, id).map(sorter_of) == sorters
    }

    undo_all(rita, id)
    _ = regrouped(rita, id)
    expect rita.send(Server.menus.one(id)) == never_cleaned and listed(rita, id) == as_written
  })
}

fn word_for(name: Str) -> OneOfFour {
  words.find_where(word => word == name) else panic("no such word")
}

fn sorter_of(sort: sort_list.ListedSort) -> Sorter {
  var sorter: Sorter = [0; 4]
  for card in sort.set_aside { sorter[card] = aside }
  for pile in sort.piles {
    for card in pile.cards { sorter[card] = word_for(pile.name) }
  }

  sorter
}

fn compare_menu(menu: menus.ShownMenu, model: Model, sorters: [Sorter]) {
  for heading, suggestions in menu.suggestions {
    expect menu.struck_headings.has(heading) == model.struck[model.heads[word_for(heading)]]
    held = deck.filter(card => menu.headings[card] == heading)
    taken = menu.headings.filter(it => it != heading).map(it => model.heads[word_for(it)])
    for word, name in words {
      people = model.counting(sorters).count(it => held.any(card => model.calls_it(it, card, word)))
      is_shown = name == heading or not (model.struck[word] or taken.has(word))
      expect (suggestions.first_where(it => it.heading == name)?.people else 0)
        == if is_shown { people } else { 0 }
    }
  }
}

fn compare_figures(owner: TestClient, id: Str, model: Model, sorters: [Sorter]) {
  counting = model.counting(sorters)
  counts = owner.send(Server.progress.so_far(id))
  expect (counts.handed_in, counts.left_out) == (sorters.size, sorters.size - counting.size)
  expect listed(owner, id).map(sort => sort.is_left_out) == model.left_out

  found = owner.send(Server.results.similarities(id))
  for a in deck {
    expect found.set_aside_by[a] == counting.count(sorter => sorter[a] == aside)
    expect counts.cards[a].sorted_by == counting.count(sorter => sorter[a] != aside)
    for b in deck {
      knew_both = counting.filter(sorter => sorter[a] != aside and sorter[b] != aside)
      together = knew_both.count(sorter => sorter[a] == sorter[b])
      expect found.tallies[a][b] == Tally { dealt: knew_both.size, together }
    }
  }

  names = deck.map(word => (words[word], model.writers(sorters, word), model.struck[word]))
  expect owner.send(Server.name_list.page(id, Query {})).rows
      .map(it => (it.heading, it.people, it.is_struck))
    == names.filter(name => name.1 > 0).sorted_by(name => -name.1)
}

// This uses only what the two tabs offer.
fn undo_all(owner: TestClient, id: Str) {
  owner.send(Server.sort_list.put_back_all(id))
  for name in owner.send(Server.name_list.page(id, Query {})).rows {
    if name.is_struck {
      owner.send(Server.name_list.set_struck(id, name.heading, false))
    }

    if not name.members.is_empty() { owner.send(Server.name_list.separate(id, name.heading)) }
  }
}

// Four names, each in two spellings that were once different names.
const spellings: List<Text> = ["A's", "A’s", "“B”", `"B"`, "C c", "C\u{2800}c", "D\u{fffc}", "D"]

type Spelling = Int where 0 <= it < 8
type Merges = List<(Spelling, Spelling)> where it.size <= 5
type Strikes = List<Spelling> where it.size <= 2

test "what any saved cleaning did to one spelling of a name is done to both" (
  merges: Merges,
  strikes: Strikes,
) {
  // `heads` has what each spelling was merged as, and `joined` the same for each name.
  var heads: List<Int> = List.filled_by(8, at => at), joined: List<Int> = [0, 1, 2, 3]
  for (spelling, into) in merges {
    heads = heads.map(head => if head == heads[spelling] { heads[into] } else { head })
    joined = joined.map(head => if head == joined[spelling / 2] { joined[into / 2] } else { head })
  }

  var saved = Cleaning {}
  for at, head in heads {
    if heads.count(it => it == head) > 1 { saved.merged[spellings[at]] = spellings[head] }
    if strikes.any(it => heads[it] == head) { saved.struck.add(spellings[at]) }
  }

  sorts = spellings.map(name => finished([(name, [0])]))
  names = saved.applied_to(sorts).names
  for at, spelling in spellings {
    group = joined[at / 2]
    headings = heads.filter(head => joined[head / 2] == group and heads.count(it => it == head) > 1)
    expect names.merged.get(spelling)
      == if joined.count(it => it == group) > 1 {
        headings.map(it => spellings[it]).min()
      } else {
        none
      }

    expect names.struck.has(spelling) == strikes.any(it => joined[it / 2] == group)
  }

  // Saving it that way is no change.
  expect not SavedCleaning { current: saved.with_names(names), proposed_with: saved }.has_changed()

  // Separating saves it with no spellings added, and that loses none.
  resaved = saved.with_names(saved.names_among(saved.saved_spellings()))
  expect resaved.applied_to(sorts).names == names
}
