// These read the similarities back from the page. `closed_study` has the answers, worked by hand.
import test_tabs { BrowserTab, css }
import server/scenarios
import ./fixtures { closed_study, download, researcher, thin_study }
import ./main { play }

with scenarios

test "the table has each pair's similarity, in the menu's order" with test_tabs {
  play(() => {
    rita = researcher()
    tab = rita.open_tab("/studies/{closed_study(rita)}")
    expect tab.texts(css(".stats dd")) == ["3", "1", "10", "0"]
    tab.click("Similarity table")
    expect tab.texts(css("thead th")) == ["License", "Parking", "Birth", "Marriage", "Tax"]
    expect tab.texts(css("tbody th, td.tested, td.same")).chunks(6).map(row => row.join(",")) == [
      "License,,67,33,33,0",
      "Parking,67,,0,0,33",
      "Birth,33,0,,100,0",
      "Marriage,33,0,100,,0",
      "Tax,0,33,0,0,",
    ]
    expect tab.texts(css(`[data-tip="Parking + Tax: 1 of 3"]`)) == ["33"]
    expect tab.count(css("td.thin")) == 0
    expect tab.texts(css("tr.starts th")) == ["License", "Birth", "Tax"]
    expect tab.texts(css("th.starts")) == ["License", "Birth", "Tax"]
    expect tab.texts(css(`td[style*="67%"]`)) == ["67", "67"]

    tab.click("Pairs")
    rows = tab.texts(css("tbody td")).chunks(5).map(row => row.join(","))
    expect rows.size == 10 and rows[..2] == ["Birth,Marriage,3,3,100%", "License,Parking,2,3,67%"]
  })
}

test "pairs that were never dealt together are marked untested" with test_tabs {
  play(() => {
    rita = researcher()
    (id, never_sorted) = thin_study(rita)
    tab = rita.open_tab("/studies/{id}?show=similarity")
    expect tab.count(css("td.untested")) == 4 and tab.texts(css("td.tested")) == ["100", "100"]
    expect tab.count(css("td.thin")) == 2
    tab.click("Pairs")
    expect tab.texts(css("td:last-child")) == ["100%", "Untested", "Untested"]
    expect tab.texts(css("tbody tr")).map(row => row.contains(never_sorted)) == [false, true, true]
    expect download(tab, "Every pair, as CSV").count(row => row.ends_with(",0,0,untested")) == 2
  })
}

test "the preview and the downloads have the same results" with test_tabs {
  play(() => {
    rita = researcher()
    tab = rita.open_tab("/studies/{closed_study(rita)}?show=preview")
    expect tab.texts(css(".site-menu h2, .site-menu li")).join(" ")
      == "Cars License Parking Family Birth Marriage Money Tax"
    expect download(tab, "The menu, as CSV")
      == ["Cars,License,3", "Cars,Parking,3", "Family,Birth,3", "Family,Marriage,3", "Money,Tax,3"]
    pairs = download(tab, "Every pair, as CSV")
    expect pairs.size == 10 and pairs[..2] == ["License,Birth,1,3,33", "License,Parking,2,3,67"]
  })
}

test "results that didn't arrive can be asked for again" with test_tabs {
  play(() => {
    rita = researcher()
    _ = closed_study(rita)
    tab = rita.open_tab("/studies")
    tab.set_network(:lost_request(100), only: "results/similarities")
    tab.click("City services")
    scenarios.wait(1m)
    tab.set_network(:ok)
    tab.click("Load them again")
    expect tab.is_visible("3 sections.")
  })
}
