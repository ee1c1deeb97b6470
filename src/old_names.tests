// These start on data from when fewer names were the same. test/old_names/record.py says what's in
// it.
import test_tabs { css }
import server/scenarios { TestClient, anonymous, checkpoint }
import ./account { mailed_code, signed_in }
import ./fixtures {
  closing, offered, regrouped, saved_headings, take_part, two_piles, two_sections, writers,
}
import ./main { play_with_files }
import ./menus
import ./name_list
import ./reset
import ./studies
import ./results

with scenarios

const snapshot: [u8] = embed "../test/old_names/state.0"
const journal: [u8] = embed "../test/old_names/state.1"

// The scene is given the admin, who is every study's researcher.
fn play_on_old_data(scene: fn(TestClient)) {
  play_with_files(
    [("data/state.0", snapshot), ("data/state.1", journal)],
    () => scene(returning("admin")),
  )
}

// A scene can't check a password that a real server saved, so they choose another.
fn returning(name: Str) -> TestClient {
  since = checkpoint()
  anonymous().send(Server.reset.send_link("{name}@example.com"))
  anonymous().send(Server.reset.set_password(mailed_code(name, since), "a-password"))
  signed_in(name)
}

fn study_called(owner: TestClient, title: Str) -> Text {
  owner.send(Server.studies.mine()).first_where(it => it.title == title)?.id
    else panic("no such study")
}

test "a menu that a split vote gave stays until it's regrouped" {
  play_on_old_data(admin => {
    id = study_called(admin, "Split vote")
    expect saved_headings(admin, id) == two_sections("Cars", "Benefits")
    expect writers(admin, id) == "Benefits 7, Driver's license 4, Cars 3"
    expect regrouped(admin, id) == two_sections("Driver's license", "Benefits")
  })
}

test "someone who gave two piles what's now one name counts once" with test_tabs {
  play_on_old_data(admin => {
    id = study_called(admin, "Twin headings")
    expect admin.open_tab("/studies/{id}").texts(css(".pile h2, .suggestions small"))
      == ["Driver's", "Written by 1 person", "Driver’s", "Written by 1 person"]
    expect writers(admin, id) == "Driver's 1"
    expect regrouped(admin, id) == two_sections("Driver's", "Driver's")
    expect offered(admin, id, "Driver's") == "Driver's 1"
  })
}

test "what was done to one spelling is done to both, and can be undone" {
  play_on_old_data(admin => {
    id = study_called(admin, "Cleaned")
    menu = admin.send(Server.menus.one(id))
    expect menu.headings == two_sections("Cars", "Don’t know") and not menu.has_cleaning_changed
    expect menu.struck_headings == ["Don’t know"]
    expect writers(admin, id) == "Cars 4, Don’t know 3, Kids' help 2, Tax 1"
    expect admin.send(Server.menus.choose_heading(id, "Cars", "Don’t know")) fails e
      and e.message.contains("is struck")
    expect regrouped(admin, id) == two_sections("Cars", "Kids' help")
    expect not admin.send(Server.menus.one(id)).has_cleaning_changed

    admin.send(Server.name_list.separate(id, "Cars"))
    admin.send(Server.name_list.set_struck(id, "Don’t know", false))
    expect writers(admin, id) == "Don’t know 3, Driver’s 3, Kids' help 2, Cars 1, Tax 1"
    expect regrouped(admin, id) == two_sections("Driver’s", "Don’t know")
  })
}

test "names that are now blank or the same still load, and their sorts count" with test_tabs {
  blank = "\u{2800}"
  play_on_old_data(admin => {
    for study in admin.send(Server.studies.mine()) {
      tab = admin.open_tab("/studies")
      tab.click(css(`a[href="/studies/` + study.id + `"]`))
      expect tab.texts(css("h1")) == [study.title] and tab.is_visible("Handed in")
    }

    id = study_called(admin, blank)
    (nameless, twins) = (returning("p0"), returning("p1"))
    expect nameless.send(Server.account.my_name()) == blank
    expect nameless.open_tab("/sort/{id}").texts(css(".pile h2")) == ["Pile 1", "Benefits"]
    expect twins.open_tab("/sort/{id}").texts(css(".pile h2")) == ["Driver's", "Driver’s"]
    take_part(id, "ann", two_piles("Tax", "Benefits"))

    tab = admin.open_tab("/studies/{id}")
    expect tab.texts(css("tbody td:nth-child(2)")) == ["3", "3", "3", "3"]
    tab.click("Close the study")
    tab.click("Close it")
    tab.click("Regroup")
    expect tab.texts(css(".pile h2")) == ["Driver's", "Benefits"]
    expect admin.send(Server.results.similarities(id)).tallies[0][1].together == 3

    expect offered(admin, id, "Driver's") == "Driver's 1, Tax 1, {blank} 1"
    admin.send(Server.name_list.set_struck(id, blank, true))
    expect offered(admin, id, "Driver's") == "Driver's 1, Tax 1"
  })
}

test "an old blank name can be proposed as a heading, and struck like any other" with test_tabs {
  blank = Text("\u{2800}")
  play_on_old_data(admin => {
    id = study_called(admin, blank)
    admin.send(closing(admin, id))
    expect saved_headings(admin, id) == two_sections("Driver's", "Benefits")
    admin.send(Server.name_list.set_struck(id, "Driver's", true))
    expect regrouped(admin, id) == two_sections(blank, "Benefits")
    admin.send(Server.name_list.set_struck(id, blank, true))
    expect regrouped(admin, id) == two_sections("Driver's", "Benefits")
    expect admin.open_tab("/studies/{id}").texts(css(".pile h2, .pile-top .warning"))
      == ["Driver's", "Struck", "Benefits"]
  })
}
