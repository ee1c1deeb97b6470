// These read back the results of studies in which people didn't know some cards.
import test_tabs { BrowserTab, css }
import server/scenarios { TestClient }
import ./fixtures {
  Plan, closing, download, exemption, listed, money_cards, open_study, outline, researcher,
  study_with_exemption, take_part, two_piles,
}
import ./main { play }
import ./sorting

with scenarios

const heating = "Apply for LIHEAP"

fn tax_section(rest: [Text]) -> List<Text> { ["Tax", "Pay income tax", "Pay property tax"] + rest }

fn benefits_section(rest: [Text]) -> List<Text> {
  ["Benefits", "Claim child benefit", "Get help with rent"] + rest
}

test "a card counts only those who knew it, and Menu says how many didn't" with test_tabs {
  play(() => {
    rita = researcher()
    id = study_with_exemption(rita)
    tab = rita.open_tab("/studies/{id}")
    expect tab.texts(css("td:first-child"))[0] == exemption
    expect tab.texts(css("td:nth-child(2)")) == ["2", "5", "5", "5", "5"]
    tab.click("Close the study")
    tab.click("Close it")
    expect outline(tab)
      == tax_section([exemption, "3 people didn't know it"]) + benefits_section([])
    pairs = download(tab, "Every pair, as CSV")
    expect pairs[0] == "Pay income tax,Pay property tax,5,5,100"
    expect pairs.filter(row => row.contains(exemption)) == [
      "Pay income tax,{exemption},2,2,100",
      "Pay property tax,{exemption},2,2,100",
      "Claim child benefit,{exemption},0,2,0",
      "Get help with rent,{exemption},0,2,0",
    ]
    expect download(tab, "The menu, as CSV")[1..3]
      == ["Tax,Pay property tax,5", "Tax,{exemption},2"]

    tab.click("Sorts")
    tab.click("Leave out sort {listed(rita, id).filter(sort => sort.set_aside == [4])[0].number}")
    tab.click("Menu")
    expect tab.texts(css(".unknown")) == ["2 people didn't know it"]
    recounted = download(tab, "Every pair, as CSV")
    expect recounted[0] == "Pay income tax,Pay property tax,4,4,100"
    expect recounted.filter(row => row.contains(exemption))
      == pairs.filter(row => row.contains(exemption))
  })
}

// Three people do as the plan says. Of two more, each knows just one of the last two cards.
fn six_card_study(owner: TestClient, plan: Plan, unknown: List<Size>) -> Text {
  id = open_study(owner, "{money_cards}\n{exemption}\n{heating}", hand_size: 6)
  for name in ["ann", "bo", "cy"] { take_part(id, name, plan, unknown: unknown) }
  take_part(id, "di", [("Tax", [0, 1, 4]), ("Benefits", [2, 3])], unknown: [5])
  take_part(id, "ed", [("Tax", [0, 1]), ("Benefits", [2, 3, 5])], unknown: [4])
  id
}

test "a pair is untested if nobody knew both cards" with test_tabs {
  four = "4 people didn't know it"
  play(() => {
    rita = researcher()
    tab = rita.open_tab("/studies/{six_card_study(rita, two_piles("Tax", "Benefits"), [4, 5])}")
    expect tab.texts(css(".stats dd")) == ["5", "0", "14", "1"]
    tab.click("Close the study")
    expect tab.has_text(css("dialog"), "1 pair will be untested.")
    tab.click("Close it")
    expect tab.texts(css(".stats dd")) == ["5", "0", "14", "1"]
    expect outline(tab) == tax_section([exemption, four]) + benefits_section([heating, four])

    tab.click("Similarity table")
    expect tab.is_visible(css(`[data-tip="` + "{exemption} + {heating}: untested" + `"]`))
    expect tab.count(css("td.untested")) == 2
      and tab.screen().contains("as though they weren't dealt it")
    tab.click("Pairs")
    expect tab.texts(css("tbody tr:last-child td")) == [exemption, heating, "0", "0", "Untested"]
    expect download(tab, "Every pair, as CSV").filter(row => row.ends_with("untested"))
      == ["{exemption},{heating},0,0,untested"]
  })
}

test "a pile that's named Don't know is an ordinary pile" with test_tabs {
  one = "1 person didn't know it"
  play(() => {
    rita = researcher()
    id = six_card_study(rita, two_piles("Tax", "Benefits") + [("Don't know", [4, 5])], [])
    rita.send(closing(rita, id))
    tab = rita.open_tab("/studies/{id}")
    expect tab.texts(css(".stats dd")) == ["5", "0", "15", "0"]
    expect download(tab, "Every pair, as CSV").last() == "{exemption},{heating},3,3,100"
    expect outline(tab)
      == tax_section([]) + benefits_section([]) + ["Don't know", exemption, one, heating, one]
  })
}

test "a card that nobody knew still has a place, which is marked as a guess" with test_tabs {
  play(() => {
    rita = researcher()
    id = open_study(rita, money_cards)
    take_part(id, "ann", [("Tax", [0, 1]), ("Benefits", [2])], unknown: [3])
    take_part(id, "bo", [], unknown: [3, 0, 1, 2])
    take_part(id, "cy", [], unknown: [3, 0, 1, 2]).send(Server.sorting.take_back(id))
    rita.send(closing(rita, id))
    tab = rita.open_tab("/studies/{id}")
    expect tab.texts(css(".pile:first-child li:last-child :is(.card-title, .unknown, .fit)"))
      == ["Get help with rent", "2 people didn't know it", "A guess"]
  })
}
