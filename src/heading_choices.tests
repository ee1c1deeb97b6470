// Choosing a section's heading, when people gave it many names.
import test_tabs { BrowserTab, css }
import server/scenarios { wait }
import ./fixtures { closed_after, money_cards, researcher, saved_headings, two_piles, two_sections }
import ./main { play }
import ./name_list
import ./menus

with scenarios

const nine_names: List<Text> = [
  "Bills", "Charges", "Dues", "Fees", "Levies", "Money", "Payments", "Rates", "Tax",
]

const show_all = "All other headings…"

fn names_in_dialog(tab: BrowserTab) -> List<Text> { tab.texts(css("dialog td:first-child")) }

// What a section's "Other headings" has.
fn at_hand(tab: BrowserTab, section: Str) -> List<Text> {
  tab.click("Other headings for {section}")
  items = tab.texts(css("[role=menuitem]"))
  tab.press("escape")
  items
}

// Every other heading that the page offers for a section, in order.
fn reachable(tab: BrowserTab, section: Str) -> List<Text> {
  if not tab.is_visible("Other headings for {section}") { return [] }
  tab.click("Other headings for {section}")
  var names = tab.texts(css("[role=menuitem]")).map(item => Text(item.cut_text(" (").0))
  if tab.is_visible(show_all) {
    tab.click(show_all)
    expect names_in_dialog(tab).starts_with(names[..names.size - 1])
    names = names_in_dialog(tab)
  }

  tab.press("escape")
  names
}

test "the researcher chooses the ninth of nine names" with test_tabs {
  play(() => {
    rita = researcher()
    id = closed_after(rita, money_cards, nine_names.map(name => two_piles(name, "Benefits")))
    tab = rita.open_tab("/studies/{id}")
    expect tab.texts(css(".pile h2")) == ["Bills", "Benefits"]
    expect reachable(tab, "Bills") == nine_names[1..]

    tab.click("Names")
    tab.click("Strike Rates")
    tab.click("Menu")
    expect reachable(tab, "Bills") == nine_names[1..7] + ["Tax"]

    tab.click("Other headings for Bills")
    tab.click(show_all)
    tab.click("Tax")
    expect tab.texts(css("dialog, .pile h2, .suggestions small"))
      == ["Tax", "Written by 1 person", "Benefits", "Written by 9 people"]
    tab.click("Preview")
    expect tab.texts(css(".site-menu h2, .site-menu li"))[..3]
      == ["Tax", "Pay income tax", "Pay property tax"]
  })
}

test "the whole list is offered just while six other names are at hand" with test_tabs {
  others = nine_names[1..7].map(name => "{name} (1 person)")
  play(() => {
    rita = researcher()
    id = closed_after(rita, money_cards, nine_names[..7].map(name => two_piles(name, "Benefits")))
    tab = rita.open_tab("/studies/{id}")
    expect at_hand(tab, "Bills") == others + [Text(show_all)]

    tab.click("Names")
    tab.click("Strike Dues")
    tab.click("Menu")
    expect at_hand(tab, "Bills") == others.filter(it => it != "Dues (1 person)")
  })
}

test "the whole list follows a merge, and no search finds the section's own name" with test_tabs {
  play(() => {
    rita = researcher()
    id = closed_after(rita, money_cards, nine_names.map(name => two_piles(name, "Benefits")))
    rita.send(Server.name_list.merge(id, ["Rates", "Tax"], "Rates"))
    tab = rita.open_tab("/studies/{id}")
    tab.click("Other headings for Bills")
    tab.click(show_all)
    expect tab.texts(css("dialog td")).join(" ")
      == "Rates 2 Charges 1 Dues 1 Fees 1 Levies 1 Money 1 Payments 1"

    tab.type("Search the headings", "ES")
    wait(1s)
    expect names_in_dialog(tab) == ["Rates", "Charges", "Dues", "Fees", "Levies"]
    tab.type("Search the headings", "bills")
    wait(1s)
    expect tab.count(css("dialog .choice")) == 0
  })
}

test "splitting off and offering both pass over names that are struck or in use" with test_tabs {
  names: List<Text> = ["Tax", "Tax", "Bills", "Dues"]
  play(() => {
    rita = researcher()
    id = closed_after(rita, money_cards, names.map(name => two_piles(name, "Benefits")))
    rita.send(Server.name_list.set_struck(id, "Bills", true))
    tab = rita.open_tab("/studies/{id}")
    tab.click("Put Pay property tax under")
    tab.click("A section of its own")
    expect tab.texts(css(".pile h2")) == ["Tax", "Dues", "Benefits"]
    expect reachable(tab, "Tax").is_empty() and reachable(tab, "Dues").is_empty()

    tab.click("Names")
    tab.click("Restore Bills")
    tab.click("Menu")
    for section in ["Tax", "Dues"] { expect at_hand(tab, section) == ["Bills (1 person)"] }
  })
}

test "choosing a section's own name changes nothing, and is refused if it's struck" {
  play(() => {
    rita = researcher()
    id = closed_after(rita, money_cards, [two_piles("Tax", "Help"), two_piles("tax", "Help")])
    proposed = rita.send(Server.menus.one(id))
    rita.send(Server.menus.choose_heading(id, "Tax", "tax"))
    expect rita.send(Server.menus.one(id)) == proposed

    rita.send(Server.name_list.set_struck(id, "Tax", true))
    expect rita.send(Server.menus.choose_heading(id, "Tax", "tax")) fails e
      and e.message.contains("is struck")
  })
}

test "the last of 200 names is chosen on a phone, by paging or by searching" with test_tabs {
  set_time_limit(5m)
  names = List.filled_by(200, at => "Name {(at + 1).zero_pad(3)}")
  play(() => {
    rita = researcher()
    id = closed_after(rita, money_cards, names.map(name => two_piles(name, "Benefits")))
    tab = rita.open_tab("/studies/{id}")
    tab.resize(390, 800)
    tab.click("Other headings for Name 001")
    tab.click(show_all)
    var found = names_in_dialog(tab)
    while tab.is_enabled("Next page") {
      tab.click("Next page")
      found += names_in_dialog(tab)
    }

    expect found == names[1..] and not tab.overflows_horizontally(css("dialog"))
    tab.click("Name 200")
    expect saved_headings(rita, id) == two_sections("Name 200", "Benefits")

    tab.click("Other headings for Name 200")
    tab.click(show_all)
    tab.type("Search the headings", "199")
    wait(1s)
    expect names_in_dialog(tab) == ["Name 199"]
  })
}

type OneOfNine = Int where 0 <= it < 9
type Few = List<OneOfNine> where it.size <= 3

// Each name has one writer, and one more for each time that it's in `again`. The benefit pile has
// one of the same names, from everyone who hasn't used it for the tax pile.
test "the page offers just the names that a section may take, best first" (
  again: Few,
  struck: Few,
  rival: OneOfNine,
  chosen: OneOfNine,
) with test_tabs {
  set_time_limit(3m)
  written = nine_names + again.map(at => nine_names[at])
  plans = written.map(
    name => two_piles(name, if name == nine_names[rival] { "Benefits" } else { nine_names[rival] })
  )
  ranked = nine_names.sorted_by(name => -written.count(it => it == name))
  play(() => {
    rita = researcher()
    id = closed_after(rita, money_cards, plans)
    for at in struck {
      rita.send(Server.name_list.set_struck(id, nine_names[at], true))
    }

    was = saved_headings(rita, id)
    allowed = ranked.filter(name => name != was[2] and not struck.any(at => nine_names[at] == name))
    heading = copy allowed[chosen % allowed.size]
    rita.send(Server.menus.choose_heading(id, was[0], heading))

    tab = rita.open_tab("/studies/{id}")
    expect reachable(tab, heading) == allowed.filter(name => name != heading)
    expect tab.texts(css(".pile:first-child .suggestions small"))
      == ["Written by {written.count(it => it == heading).with_noun("person", "people")}"]
  })
}
