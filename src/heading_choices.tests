// Choosing a section's heading, when people gave it many names.
import test_tabs { BrowserTab, css }
import server/scenarios { wait }
import ./fixtures { closed_after, money_cards, researcher, saved_headings, two_piles, two_sections }
import ./main { play }
import ./name_list

with scenarios

const nine_names: List<Text> = [
  "Bills", "Charges", "Dues", "Fees", "Levies", "Money", "Payments", "Rates", "Tax",
]

const show_all = "All other headings…"

fn names_in_dialog(tab: BrowserTab) -> List<Text> { tab.texts(css("dialog td:first-child")) }

// Every other heading that the page offers for a section, in order.
fn reachable(tab: BrowserTab, section: Str) -> List<Text> {
  if not tab.is_visible("Other headings for {section}") { return [] }
  tab.click("Other headings for {section}")
  var names = tab.texts(css("[role=menuitem]")).map(item => Text(item.cut_text(" (").0))
  if tab.is_visible(show_all) {
    tab.click(show_all)
    expect names_in_dialog(tab).starts_with(names[..names.size - 1])
    names = names_in_dialog(tab)
  }

  tab.press("escape")
  names
}

test "the researcher chooses the ninth of nine names" with test_tabs {
  play(() => {
    rita = researcher()
    id = closed_after(rita, money_cards, nine_names.map(name => two_piles(name, "Benefits")))
    tab = rita.open_tab("/studies/{id}")
    expect tab.texts(css(".pile h2")) == ["Bills", "Benefits"]
    expect reachable(tab, "Bills") == nine_names[1..]

    tab.click("Names")
    tab.click("Strike Rates")
    tab.click("Menu")
    expect reachable(tab, "Bills") == nine_names[1..7] + ["Tax"]

    tab.click("Other headings for Bills")
    tab.click(show_all)
    tab.click("Tax")
    expect tab.texts(css("dialog, .pile h2, .suggestions small"))
      == ["Tax", "Written by 1 person", "Benefits", "Written by 9 people"]
    tab.click("Preview")
    expect tab.texts(css(".site-menu h2, .site-menu li"))[..3]
      == ["Tax", "Pay income tax", "Pay property tax"]
  })
}

test "the last of 200 names is chosen on a phone, by paging or by searching" with test_tabs {
  set_time_limit(5m)
  names = List.filled_by(200, at => "Name {(at + 1).zero_pad(3)}")
  play(() => {
    rita = researcher()
    id = closed_after(rita, money_cards, names.map(name => two_piles(name, "Benefits")))
    tab = rita.open_tab("/studies/{id}")
    tab.resize(390, 800)
    tab.click("Other headings for Name 001")
    tab.click(show_all)
    var found = names_in_dialog(tab)
    while tab.is_enabled("Next page") {
      tab.click("Next page")
      found += names_in_dialog(tab)
    }

    expect found == names[1..] and not tab.overflows_horizontally(css("dialog"))
    tab.click("Name 200")
    expect saved_headings(rita, id) == two_sections("Name 200", "Benefits")

    tab.click("Other headings for Name 200")
    tab.click(show_all)
    tab.type("Search the headings", "199")
    wait(1s)
    expect names_in_dialog(tab) == ["Name 199"]
  })
}
