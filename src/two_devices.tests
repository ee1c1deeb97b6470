// One person names a pile on two devices.
import test_server { NetworkMode }
import test_tabs { BrowserTab, css }
import server/scenarios { TestClient, wait }
import ./fixtures { dealt_in, lay_out, money_cards, open_study, researcher, sort_of, two_piles }
import ./main { play }

with scenarios

const name_field = "Name of pile 2"

fn saved_name(person: TestClient, id: Str) -> Text { sort_of(person, id).piles[1].name }

// Ann has sorted every card, and given her second pile this name. Returns her and the study's id.
fn ann_with_pile(name: Str) -> (TestClient, Text) {
  id = open_study(researcher(), money_cards)
  ann = dealt_in(id, "ann")
  lay_out(ann, id, two_piles("Tax", name))
  (ann, id)
}

// The laptop's cursor is still in "Stuff", which the phone has renamed "Benefits".
fn stale_laptop() -> (TestClient, Text, BrowserTab) {
  (ann, id) = ann_with_pile("")
  laptop = ann.open_tab("/sort/{id}")
  laptop.type(name_field, "Stuff")
  wait(5s)
  expect saved_name(ann, id) == "Stuff"

  phone = ann.open_tab("/sort/{id}", browser: "phone")
  phone.type(name_field, "Benefits")
  phone.press("tab")
  wait(5s)
  (ann, id, laptop)
}

test "a cursor that's left in a name doesn't hand in the old name" with test_tabs {
  play(() => {
    (ann, id, laptop) = stale_laptop()
    laptop.click("Hand in my sort")
    expect laptop.screen().contains("Your sort has changed since you saw it.")
    expect laptop.value(name_field) == "Benefits" and not sort_of(ann, id).is_handed_in

    laptop.click("Hand in my sort")
    expect laptop.texts(css(".pile h2")) == ["Tax", "Benefits"]
    expect saved_name(ann, id) == "Benefits" and sort_of(ann, id).is_handed_in
  })
}

test "leaving the field saves a name only if it was typed over" with test_tabs {
  is_typed_over = each(false, true)
  play(() => {
    (ann, id, laptop) = stale_laptop()
    if is_typed_over { laptop.type(name_field, "Help") }
    laptop.click(css("h1"))
    wait(5s)
    expect saved_name(ann, id) == if is_typed_over { "Help" } else { "Benefits" }
  })
}

const names: List<Text> = ["Benefits", "Stuff", "Help with "]

type Name = Int where 0 <= it < 3
type Arrival = look | leave_the_field | press_enter | show_the_tab | hand_in

// They come to the other device, and then type a name there.
data Turn { arrival: Arrival, name: Name, leaves_the_field: Bool }
type Turns = List<Turn> where 4 <= it.size <= 8

test "whatever is done on two devices, a pile has the last name that was typed" (turns: Turns)
    with test_tabs {
  set_time_limit(3m)
  play(() => {
    (ann, id) = ann_with_pile("Benefits")
    tabs = ["laptop", "phone"].map(browser => ann.open_tab("/sort/{id}", browser))
    var last = "Benefits"
    for at, turn in turns {
      tab = tabs[at % 2]
      match turn.arrival {
        :look => {}
        :leave_the_field => tab.click(css("h1"))
        :press_enter => tab.press_in(name_field, "enter")
        :show_the_tab => {
          tab.hide()
          wait(1m)
          tab.show()
          wait(5s)
          expect tab.value(name_field).trim() == last
        }
        :hand_in => {
          tab.click("Hand in my sort")
          if tab.is_visible("Take it back") { tab.click("Take it back") }
        }
      }

      wait(5s)
      expect saved_name(ann, id) == last

      tab.type(name_field, names[turn.name])
      if turn.leaves_the_field { tab.press("tab") }
      last = names[turn.name].trim()
      wait(5s)
      expect saved_name(ann, id) == last
    }
  })
}

// The page has said that the name couldn't be saved, but it's still in the field.
test "a name that an outage kept from being saved is saved on leaving, unless there's a later one"
    with test_tabs {
  is_renamed_since = each(true, false)
  play(() => {
    (ann, id) = ann_with_pile("Old")
    laptop = ann.open_tab("/sort/{id}")
    laptop.set_network(:offline)
    for name in ["Stu", "Stuff"] {
      laptop.type(name_field, name)
      wait(2s)
    }

    wait(2m)
    expect laptop.value(name_field) == "Stuff" and laptop.is_visible(css("[role=alert]"))
    if is_renamed_since { lay_out(ann, id, two_piles("Tax", "Benefits")) }
    laptop.set_network(:ok)
    wait(10s)
    laptop.click(css("h1"))
    wait(5s)
    kept = if is_renamed_since { "Benefits" } else { "Stuff" }
    expect saved_name(ann, id) == kept and laptop.value(name_field) == kept
  })
}

test "a slow network loses no typing" with test_tabs {
  mode = each(NetworkMode.late_request(3s), NetworkMode.lost_reply(1))
  follows_a_link = each(false, true)
  play(() => {
    (ann, id) = ann_with_pile("Old")
    tab = ann.open_tab("/sort/{id}")
    tab.set_network(mode)
    for name in ["Help ", "Help with "] {
      tab.type(name_field, name)
      for _ in 0..6 {
        wait(200ms)
        expect tab.value(name_field) == name
      }
    }

    if follows_a_link { tab.click("Closed Door") }
    for _ in 0..30 {
      wait(1s)
      expect follows_a_link or tab.value(name_field) == "Help with "
    }

    expect saved_name(ann, id) == "Help with"
  })
}
