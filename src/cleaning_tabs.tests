// These clean a study on the page, and read back what it then shows.
import test_tabs { BrowserTab, css }
import server/scenarios { wait }
import ./fixtures {
  closing, dealt_in, download, handing_in, lay_out, number_of, open_study, outline, researcher,
  sort_of, study_with_other, study_with_split_vote, study_with_stuff, twenty_sorts,
}
import ./main { play }
import ./sort_list

with scenarios

const notice = "The cleaning has changed since this menu was proposed."

fn names_shown(tab: BrowserTab) -> List<Text> { tab.texts(css("tbody td:not(:last-child)")) }

fn stats(tab: BrowserTab) -> Text { tab.texts(css(".stats dt, .stats dd")).join(" ") }

test "the researcher leaves out the one-pile sorts, regroups, and puts them back" with test_tabs {
  play(() => {
    rita = researcher()
    tab = rita.open_tab("/studies/{study_with_stuff(rita)}?show=similarity")
    expect tab.is_visible(
      css(`[data-tip="Pay income tax + Get help with rent: 2 of 5"]`, text: "40")
    )
    tab.click("Sorts")
    expect tab.is_disabled("Put all back")
    tab.click("Leave them out")
    expect stats(tab) == "Handed in 5 Left out 2 Didn't finish 0 Pairs tested 6 Pairs untested 0"
    expect tab.count(css("tbody tr")) == 5
    expect tab.texts(css("tr:has(.badge) dt")) == ["stuff", "stuff"]
    tab.click("Similarity table")
    expect tab.is_visible(
      css(`[data-tip="Pay income tax + Get help with rent: 0 of 3"]`, text: "0")
    )

    tab.click("Names")
    expect names_shown(tab) == ["Benefits", "3", "Tax", "3"]
    tab.type("Search the names", "ta")
    wait(1s)
    expect names_shown(tab) == ["Tax", "3"]

    tab.click("Preview")
    expect tab.screen().contains(notice) and tab.texts(css(".site-menu h2")) == ["stuff"]
    tab.click("Menu")
    expect tab.screen().contains(notice) and tab.texts(css(".pile h2")) == ["stuff"]
    tab.click("Regroup")
    expect not tab.screen().contains(notice) and tab.texts(css(".pile h2")) == ["Tax", "Benefits"]

    tab.click("Sorts")
    tab.type("Sorts with fewer piles than", "3")
    tab.click("Leave them out")
    expect tab.screen().contains("At least one sort has to count")
      and tab.count(css("td .badge")) == 2
    tab.click("Put all back")
    expect stats(tab) == "Handed in 5 Didn't finish 0 Pairs tested 6 Pairs untested 0"
    tab.click("Menu")
    tab.click("Regroup")
    expect tab.texts(css(".pile h2")) == ["stuff"]
  })
}

test "leaving out a sort can make a pair untested, and a card a guess" with test_tabs {
  names: List<Text> = ["Cars", "Work", "Home"]  // for A and B, A and C, and B and C
  play(() => {
    rita = researcher()
    id = open_study(rita, "A\nB\nC", hand_size: 2)
    for person in ["ann", "bo", "cy"].map(name => dealt_in(id, name)) {
      lay_out(person, id, [(names[sort_of(person, id).hand.keys().sum() - 1], [0, 1, 2])])
      person.send(handing_in(person, id))
    }

    rita.send(closing(rita, id))
    [cars, work, home] = names.map(name => number_of(rita, id, name)) else { panic("three names") }
    tab = rita.open_tab("/studies/{id}?show=sorts")
    tab.click("Leave out sort {cars}")
    expect stats(tab) == "Handed in 3 Left out 1 Didn't finish 0 Pairs tested 2 Pairs untested 1"
    expect download(tab, "Every pair, as CSV") == ["A,B,0,0,untested", "A,C,1,1,100", "B,C,1,1,100"]
    tab.click("Similarity table")
    expect tab.is_visible(css(`[data-tip="A + B: untested"]`))
      and tab.count(css("td.untested")) == 2
    tab.click("Pairs")
    expect tab.texts(css("tbody tr:last-child td")) == ["A", "B", "0", "0", "Untested"]

    tab.click("Sorts")
    tab.click("Leave out sort {work}")
    tab.click("Menu")
    tab.click("Regroup")
    expect outline(tab).join(" ") == "Home A B C"
      and tab.texts(css(".fit")) == ["A guess", "100%", "100%"]
    expect download(tab, "The menu, as CSV") == ["Home,A,0", "Home,B,1", "Home,C,1"]

    tab.click("Sorts")
    tab.click("Leave out sort {home}")
    expect tab.screen().contains("At least one sort has to count")

    // Another tab swaps one sort for another, so the same number are left out.
    rita.send(Server.sort_list.put_back(id, work))
    tab.click("Leave out sort {home}")
    expect download(tab, "Every pair, as CSV")
      == ["A,B,0,0,untested", "A,C,1,1,100", "B,C,0,0,untested"]
    tab.click("Put back sort {cars}")
    expect download(tab, "The menu, as CSV") == ["Home,A,2", "Home,B,1", "Home,C,1"]
  })
}

test "the researcher merges names from two searches, and separates them" with test_tabs {
  play(() => {
    rita = researcher()
    tab = rita.open_tab("/studies/{study_with_split_vote(rita)}?show=names")
    tab.click("Pick Tax")
    expect tab.is_disabled("Merge")
    tab.type("Search the names", "taxes")
    wait(1s)
    tab.click("Pick Taxes")
    tab.type("Heading", "Taxes")
    tab.click("Merge")
    tab.type("Search the names", "")
    wait(1s)
    expect names_shown(tab) == ["Benefits", "7", "Taxes merged with Tax", "4", "Money", "3"]
    expect not tab.is_visible("Merge") and not tab.is_checked("Pick Taxes")

    tab.click("Menu")
    tab.click("Regroup")
    expect tab.texts(css(".pile h2, .suggestions small"))
      == ["Taxes", "Written by 4 people", "Benefits", "Written by 7 people"]
    tab.click("Other headings for Taxes")
    expect tab.texts(css("[role=menuitem]")) == ["Money (3 people)"]
    tab.press("escape")

    tab.click("Names")
    tab.click("Separate Taxes")
    expect names_shown(tab) == ["Benefits", "7", "Money", "3", "Tax", "2", "Taxes", "2"]
    tab.click("Menu")
    expect tab.screen().contains(notice)
  })
}

test "the researcher strikes a name, which the menu marks, and restores it" with test_tabs {
  play(() => {
    rita = researcher()
    tab = rita.open_tab("/studies/{study_with_other(rita)}?show=names")
    tab.click("Pick Other")
    tab.click("Strike Other")
    expect names_shown(tab) == ["Tax", "5", "Other Struck", "3", "Benefits", "2"]
    expect tab.is_disabled("Pick Other") and not tab.is_visible("Merge")

    tab.click("Menu")
    expect tab.texts(css(".pile h2, .pile .warning")) == ["Tax", "Other", "Struck"]
    tab.click("Regroup")
    expect tab.texts(css(".pile h2, .pile .warning")) == ["Tax", "Benefits"]
    expect not tab.is_visible("Other headings for Benefits")

    tab.click("Names")
    tab.click("Restore Other")
    tab.click("Menu")
    expect tab.screen().contains(notice) and tab.is_visible("Other headings for Benefits")
  })
}

test "every sort and name can be reached, a page at a time" with test_tabs {
  play(() => {
    rita = researcher()
    tab = rita.open_tab("/studies/{twenty_sorts(rita)}?show=sorts")
    tab.type("Rows per page", "10")
    tab.click("Next page")
    tab.click("Leave out sort 20")
    expect tab.texts(css("td:first-child"))
      == List.filled_by(9, at => "{at + 11}") + ["Left out 20"]
    tab.click("Put back sort 20")

    tab.click("Names")
    first_page = tab.texts(css("td b"))
    tab.click("Next page")
    expect first_page.size == 25 and Set.of(first_page + tab.texts(css("td b"))).size == 33
    tab.type("Search the names", "01")
    wait(1s)
    expect tab.texts(css("td b")) == ["01", "01 too"]
  })
}
