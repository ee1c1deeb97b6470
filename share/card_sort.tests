fn taking(steps: [Step]) -> Sort {
  var sort = Sort { hand: Set.of([7, 2, 5]) }
  for step in steps { sort = sort.after(step) else panic("the step was refused") }
  sort
}

fn layout(sort: Sort) -> List<Text> {
  sort.piles.map(pile => "{pile.name}:{pile.cards.map(card => "{card}").join(",")}")
}

test "a card goes where it's put, and leaves the pile that it was in" {
  sort =
    taking([:place(7, "a", none), :place(2, "b", none), :place(5, "a", none), :place(2, "a", 5)])
  expect layout(sort) == [":7,2,5"]
}

test "cards that are picked up, or whose pile is broken up, are unsorted again" {
  sort = taking([
    :place(7, "a", none), :place(2, "b", none), :place(5, "b", none), :break_up("a"), :pick_up(5),
  ])
  expect layout(sort) == [":2"] and sort.unsorted() == [7, 5]
}

test "a step needs a card that was dealt, and a pile that's there" {
  expect taking([]).after(:place(3, "a", none)) is none
  expect taking([]).after(:set_aside(3)) is none
  expect taking([]).after(:rename("a", "Cars")) is none
}

test "a sort is ready once every card is in a pile with a name of its own" {
  var steps: List<Step> = [:place(7, "a", none), :place(2, "b", none), :rename("a", " My \t car ")]
  expect taking(steps).what_is_left() == "You still have 1 card to sort."
  steps += [:place(5, "b", none), :rename("b", "\u{a0} ")]
  expect taking(steps).what_is_left() == "Give every pile a name."
  steps.push(:rename("b", "MY CAR"))
  expect taking(steps).what_is_left()?.starts_with("Two piles are called “MY CAR”") == true
  steps.push(:rename("b", "Family"))
  expect taking(steps).what_is_left() is none
    and layout(taking(steps)) == ["My car:7", "Family:2,5"]
}

test "a pile isn't named by a character that can't be seen" {
  steps: List<Step> = [:place(7, "a", none), :place(2, "a", none), :place(5, "a", none)]
  expect taking(steps + [:rename("a", "\u{200b}")]).what_is_left() == "Give every pile a name."
}

test "a sort that breaks a rule can't be read from a request" {
  expect json.try_decode<Sort>(`{"hand":[0,1],"piles":[{"id":"a","cards":[0]}]}`) is not none
  too_many = List.filled_by(41, card => "{card}").join(",")
  expect json.try_decode<Sort>(`{"hand":[` + too_many + "]}") is none
  broken = each(
    `{"hand":[0,1],"piles":[{"id":"a","cards":[2]}]}`,
    `{"hand":[0,1],"piles":[{"id":"a","cards":[0]},{"id":"b","cards":[0]}]}`,
    `{"hand":[0,1],"piles":[{"id":"a","name":"A","cards":[0]}],"is_handed_in":true}`,
    `{"hand":[0,1],"piles":[{"id":"a","cards":[0,1]}],"is_handed_in":true}`,
    `{"hand":[0,1],"set_aside":[2]}`,
    `{"hand":[0,1],"piles":[{"id":"a","cards":[0]}],"set_aside":[0]}`,
    `{"hand":[0,1],"set_aside":[0],"is_handed_in":true}`,
  )
  expect json.try_decode<Sort>(broken) is none
}

type Few = Int where 0 <= it < 4
type Kind = Int where 0 <= it < 5

const aside = -1

// The model only remembers which pile each card was last put in, or that it was put `aside`.
test "any steps leave each card where a simple model does" (moves: List<(Kind, Few, Few)>) {
  var sort = Sort { hand: Set.of([0, 1, 2, 3]) }, model = Map<Int, Int>()
  for (kind, card, pile) in moves {
    step: Step = match kind {
      0 => :pick_up(card)
      1 => :break_up("{pile}")
      4 => :set_aside(card)
      else => :place(card, "{pile}", kind)
    }

    model.retain((other, its_pile) => if kind == 1 { its_pile != pile } else { other != card })
    if kind > 1 {
      model[card] = if kind == 4 { aside } else { pile }
    }

    sort = sort.after(step) else panic("the step was refused")
  }

  for card in 0..4 {
    place = model.get(card)
    expect sort.piles.first_where(pile => pile.cards.has(card))?.id.to_int()
      == if place == aside { none } else { place }
    expect sort.set_aside.has(card) == (place == aside)
    expect sort.unsorted().has(card) == (place is none)
  }
}
