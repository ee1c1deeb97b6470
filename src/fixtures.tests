// The helpers that several files of tests share. Those for accounts are in account.tests and
// people.tests.
import calls { ExportCall, Seen }
import test_tabs { BrowserTab, css }
import extra/data_table { Query }
import server/scenarios { TestClient }
import ../share/card_sort { Pile, Sort }
import ../share/site_menu { Agreement }
import ./account { joined }
import ./cards
import ./menus
import ./name_list
import ./people { invited }
import ./progress
import ./sort_list { ListedSort }
import ./sorting
import ./studies { OwnStudy }
import ./study { Details }

// ## Running a study and taking part

pub fn researcher(name: Str = "rita") -> TestClient { invited(name, :researcher).0 }

pub fn sample_details(hand_size: Int = 4) -> Details {
  Details { title: "City services", instructions: "Sort them your way.", hand_size }
}

pub const four_cards = "License\nParking\nBirth\nMarriage"

// The first two are the tax cards, and the last two the benefit cards.
pub const money_cards = "Pay income tax\nPay property tax\nClaim child benefit\nGet help with rent"

pub fn two_piles(tax: Str, benefits: Str) -> Plan { [(tax, [0, 1]), (benefits, [2, 3])] }

pub fn two_sections(tax: Str, benefits: Str) -> List<Text> { [tax, tax, benefits, benefits] }

// Returns the new study's id.
pub fn draft_study(owner: TestClient, lines: Str = four_cards, hand_size: Int = 4) -> Text {
  id = owner.send(Server.studies.create(sample_details(hand_size)))
  owner.send(Server.cards.add(id, lines))
  id
}

pub fn open_study(owner: TestClient, lines: Str = four_cards, hand_size: Int = 4) -> Text {
  id = draft_study(owner, lines, hand_size)
  owner.send(Server.studies.open(seen_study(owner, id)))
  id
}

pub fn seen_study(owner: TestClient, id: Str) -> Seen<OwnStudy> {
  Seen.of(owner.send(Server.studies.one(id)))
}

pub fn closing(owner: TestClient, id: Str) -> ExportCall<()> {
  Server.studies.close(id, owner.send(Server.progress.so_far(id)))
}

// Each pile's name, and the cards that go in it if they're dealt.
pub type Plan = List<(Text, List<Size>)>

pub const cars_and_family: Plan = [("Cars", [0, 1]), ("Family", [2, 3])]

pub fn dealt_in(study_id: Str, name: Str) -> TestClient {
  person = joined(name)
  person.send(Server.sorting.begin(study_id))
  person
}

pub fn sort_of(person: TestClient, study_id: Str) -> Sort {
  person.send(Server.sorting.desk(study_id)).sort else panic("they have no hand")
}

pub fn lay_out(person: TestClient, study_id: Str, plan: Plan) {
  hand = sort_of(person, study_id).hand
  for pile, (name, wanted) in plan {
    held = wanted.filter(card => hand.has(card))
    for card in held {
      person.send(Server.sorting.arrange(study_id, :place(card, "{pile}", none)))
    }

    if not held.is_empty() {
      person.send(Server.sorting.arrange(study_id, :rename("{pile}", name)))
    }
  }
}

pub fn handing_in(person: TestClient, study_id: Str) -> ExportCall<()> {
  Server.sorting.hand_in(study_id, Seen.of(sort_of(person, study_id)))
}

// Has someone join, sort their cards, set aside the `unknown` ones and hand them in.
pub fn take_part(
  study_id: Str,
  name: Str,
  plan: Plan,
  unknown: List<Size> = [],
) -> ignorable TestClient {
  person = dealt_in(study_id, name)
  lay_out(person, study_id, plan)
  for card in unknown {
    person.send(Server.sorting.arrange(study_id, :set_aside(card)))
  }

  person.send(handing_in(person, study_id))
  person
}

// Has one person hand in each plan, with up to seven cards. Returns the study's id.
pub fn closed_after(owner: TestClient, lines: Str, plans: [Plan]) -> Text {
  id = open_study(owner, lines, hand_size: 7)
  for person, plan in plans { take_part(id, "person{person}", plan) }
  owner.send(closing(owner, id))
  id
}

// ## Ready-made studies

pub const exemption = "Claim a homestead exemption"

// Two people put the exemption card in "Tax", and three set it aside. The study is left open.
pub fn study_with_exemption(owner: TestClient) -> Text {
  id = open_study(owner, "{money_cards}\n{exemption}", hand_size: 5)
  for name in ["ann", "bo"] {
    take_part(id, name, [("Tax", [0, 1, 4]), ("Benefits", [2, 3])])
  }

  for name in ["cy", "di", "ed"] {
    take_part(id, name, two_piles("Tax", "Benefits"), unknown: [4])
  }

  id
}

// Three people sort these five cards, and a fourth doesn't hand theirs in. Returns the study's id.
//
//               Birth  Parking  Marriage  Tax
//   0 License   1/3    2/3      1/3       0/3
//   1 Birth            0/3      3/3       0/3
//   2 Parking                   0/3       1/3
//   3 Marriage                            0/3
pub fn closed_study(owner: TestClient) -> Text {
  id = open_study(owner, "License\nBirth\nParking\nMarriage\nTax", hand_size: 5)
  take_part(id, "ann", [("Cars", [0, 2]), ("Family", [1, 3]), ("Money", [4])])
  take_part(id, "bo", [("cars", [0, 2]), ("Family", [1, 3]), ("Bills", [4])])
  take_part(id, "cy", [("Papers", [0, 1, 3]), ("Money", [2, 4])])
  lay_out(dealt_in(id, "di"), id, [("Unfinished", [0, 1, 2, 3, 4])])
  owner.send(closing(owner, id))
  id
}

// One person is dealt two of three cards, and puts them together. Returns the study's id, and the
// title of the card that nobody sorted.
pub fn thin_study(owner: TestClient) -> (Text, Text) {
  titles: List<Text> = ["License", "Birth", "Tax"]
  id = open_study(owner, titles.join("\n"), hand_size: 2)
  hand = sort_of(take_part(id, "ann", [("Papers", [0, 1, 2])]), id).hand
  owner.send(closing(owner, id))
  (id, titles[3 - hand.keys().sum()])
}

// Every third person makes one pile, and the rest make two.
pub fn twenty_sorts(owner: TestClient) -> Text {
  id = open_study(owner)
  for person in 0..20 {
    name = person.zero_pad(2)
    take_part(
      id,
      "person{name}",
      if person % 3 == 0 {
        [(name, [0, 1, 2, 3])]
      } else {
        [(name, [0, 1]), ("{name} too", [2, 3])]
      },
    )
  }

  owner.send(closing(owner, id))
  id
}

pub fn study_with_stuff(owner: TestClient) -> Text {
  stuff: Plan = [("stuff", [0, 1, 2, 3])]
  closed_after(owner, money_cards, List.filled(3, two_piles("Tax", "Benefits")) + [stuff, stuff])
}

pub fn study_with_split_vote(owner: TestClient) -> Text {
  names: List<Text> = ["Money", "Money", "Money", "Tax", "Tax", "Taxes", "Taxes"]
  closed_after(owner, money_cards, names.map(name => two_piles(name, "Benefits")))
}

pub fn study_with_other(owner: TestClient) -> Text {
  names: List<Text> = ["Other", "Other", "Other", "Benefits", "Benefits"]
  closed_after(owner, money_cards, names.map(name => two_piles("Tax", name)))
}

// ## Reading the results from the server

pub fn saved_headings(owner: TestClient, id: Str) -> List<Text> {
  owner.send(Server.menus.one(id)).headings
}

pub fn regrouped(owner: TestClient, id: Str, agreement: Agreement = 40) -> List<Text> {
  owner.send(Server.menus.regroup(id, Seen.of(saved_headings(owner, id)), agreement))
  saved_headings(owner, id)
}

pub fn listed(owner: TestClient, id: Str, query: Query = Query {}) -> List<ListedSort> {
  owner.send(Server.sort_list.page(id, query)).rows
}

// The number of the first sort that has a pile with this name.
pub fn number_of(owner: TestClient, id: Str, name: Str) -> Int {
  listed(owner, id).first_where(sort => sort.piles.any(pile => pile.name == name))?.number
    else panic("nobody wrote that")
}

// Each listed name, and how many people wrote it.
pub fn writers(owner: TestClient, id: Str, query: Query = Query {}) -> Text {
  rows = owner.send(Server.name_list.page(id, query)).rows
  rows.map(name => "{name.heading} {name.people}").join(", ")
}

// Each name that's offered for a section, and how many people wrote it.
pub fn offered(owner: TestClient, id: Str, section: Str) -> Text {
  suggestions =
    owner.send(Server.menus.one(id)).suggestions.get(section) else panic("no such section")
  suggestions.map(it => "{it.heading} {it.people}").join(", ")
}

// ## Using the page

pub fn put_card(tab: BrowserTab, card: Str, pile: Str) {
  tab.click("Put {card} in")
  tab.click(css("[role=menuitem]", text: pile))
}

// The Menu tab's headings and titles, and what it says of how many didn't know each card.
pub fn outline(tab: BrowserTab) -> List<Text> { tab.texts(css(".pile h2, .card-title, .unknown")) }

// Returns the file's rows, without its header.
pub fn download(tab: BrowserTab, choice: Str) -> List<Text> {
  tab.click("Download")
  tab.click(choice)
  files = tab.downloads()
  text = files[files.size - 1].text()
  text.lines()[1..].map(line => Text(line))
}

// ## Sorts for tests that need no server

// A sort that's handed in, by someone who was dealt just the cards in these piles.
pub fn finished(plan: Plan) -> Sort {
  piles = plan.map(((name, held)) => Pile { id: "{held[0]}", name, cards: held })
  Sort { hand: Set.of(piles.flat_map(pile => pile.cards)), piles, is_handed_in: true }
}

// The same sort, if they had also been dealt these cards and had set aside any that it doesn't
// have.
pub fn also_dealt(sort: Sort, unknown: [Size]) -> Sort {
  set_aside = Set.of(unknown).difference(sort.hand)
  Sort { ..sort, hand: set_aside.union(sort.hand), set_aside }
}

pub type OneOfEight = Int where 0 <= it < 8
type OneOfFour = Int where 0 <= it < 4

// Generated tests make a sort of up to eight cards from a list of these.
pub data Placing { card: OneOfEight, pile: OneOfFour }

pub fn sorts_from(people: [List<Placing>]) -> List<Sort> {
  people.filter(placings => not placings.is_empty()).map(placings => {
    var plan: Plan = [("Cars", []), ("Family", []), ("Money", []), ("Home", [])]
    var dealt = Set<Size>()
    for placing in placings {
      if dealt.add(placing.card) { plan[placing.pile].1.push(placing.card) }
    }

    finished(plan.filter(((_, held)) => not held.is_empty()))
  })
}
