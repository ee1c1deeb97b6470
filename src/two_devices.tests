// One person names a pile on two devices.
import test_tabs { BrowserTab, css }
import server/scenarios { TestClient, wait }
import ./fixtures { dealt_in, lay_out, money_cards, open_study, researcher, sort_of, two_piles }
import ./main { play }

with scenarios

const name_field = "Name of pile 2"

fn saved_name(person: TestClient, id: Str) -> Text { sort_of(person, id).piles[1].name }

// The laptop's cursor is still in "Stuff", which the phone has renamed "Benefits".
fn stale_laptop() -> (TestClient, Text, BrowserTab) {
  id = open_study(researcher(), money_cards)
  ann = dealt_in(id, "ann")
  lay_out(ann, id, two_piles("Tax", ""))
  laptop = ann.open_tab("/sort/{id}")
  laptop.type(name_field, "Stuff")
  wait(5s)
  expect saved_name(ann, id) == "Stuff"

  phone = ann.open_tab("/sort/{id}", browser: "phone")
  phone.type(name_field, "Benefits")
  phone.press("tab")
  wait(5s)
  (ann, id, laptop)
}

test "a cursor that's left in a name doesn't hand in the old name" with test_tabs {
  play(() => {
    (ann, id, laptop) = stale_laptop()
    laptop.click("Hand in my sort")
    expect laptop.screen().contains("Your sort has changed since you saw it.")
    expect laptop.value(name_field) == "Benefits" and not sort_of(ann, id).is_handed_in

    laptop.click("Hand in my sort")
    expect laptop.texts(css(".pile h2")) == ["Tax", "Benefits"]
    expect saved_name(ann, id) == "Benefits" and sort_of(ann, id).is_handed_in
  })
}

test "leaving the field saves a name only if it was typed over" with test_tabs {
  is_typed_over = each(false, true)
  play(() => {
    (ann, id, laptop) = stale_laptop()
    if is_typed_over { laptop.type(name_field, "Help") }
    laptop.click(css("h1"))
    wait(5s)
    expect saved_name(ann, id) == if is_typed_over { "Help" } else { "Benefits" }
  })
}
