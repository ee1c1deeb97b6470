// A phone types ’ and ” where a laptop types ' and ".
import test_tabs { css }
import extra/data_table { Query }
import server/scenarios { wait }
import ./account { signed_in }
import ./cards
import ./fixtures {
  closed_after, dealt_in, draft_study, handing_in, lay_out, listed, money_cards, open_study,
  regrouped, researcher, two_piles, two_sections, writers,
}
import ./main { play }
import ./name_list
import ./people

with scenarios

test "a phone's apostrophe doesn't split the vote" with test_tabs {
  (straight, curly) = (Text("Driver's license"), Text("Driver’s license"))
  names: List<Text> = [straight, curly, curly, curly, "Cars", "Cars", "Cars"]
  play(() => {
    rita = researcher()
    id = closed_after(rita, money_cards, names.map(name => two_piles(name, "Benefits")))
    expect rita.open_tab("/studies/{id}").texts(css(".pile h2, .suggestions small"))
      == [curly, "Written by 4 people", "Benefits", "Written by 7 people"]
    expect writers(rita, id) == "Benefits 7, {curly} 4, Cars 3"
    expect writers(rita, id, Query { search: "driver's" }) == "{curly} 4"
    expect listed(rita, id).map(sort => sort.piles[0].name).sorted() == names.sorted()

    rita.send(Server.name_list.set_struck(id, curly, true))
    expect regrouped(rita, id) == two_sections("Cars", "Benefits")
  })
}

test "two piles or two cards can't differ only in their quote marks" {
  play(() => {
    rita = researcher()
    id = open_study(rita, money_cards)
    ann = dealt_in(id, "ann")
    lay_out(ann, id, two_piles("Driver's", "Driver’s"))
    expect ann.send(handing_in(ann, id)) fails e and e.message.starts_with("Two piles are called")
    fixtures.take_part(id, "bo", two_piles("Drivers", "Driver's"))
    fixtures.take_part(id, "cy", two_piles("Health care", "Healthcare"))

    draft = draft_study(rita, `Apply for a "blue badge"`)
    expect rita.send(Server.cards.add(draft, "Apply for a “blue badge”")) fails e
      and e.message.starts_with("Two cards")
  })
}

test "each search finds a name by either kind of quote mark" with test_tabs {
  marks: List<Text> = [`"O'Neil"`, "“O’Neil”"]
  (written, typed) = each((marks[0], marks[1]), (marks[1], marks[0]))
  play(() => {
    admin = signed_in("admin")
    admin.send(Server.people.invite(written, "ann@example.com", :participant))
    id = closed_after(admin, "{written}\nVote\nTax", [[(written, [0]), ("Rest", [1, 2])]])
    searches: List<(Text, Int)> = [
      ("/people", 1),
      ("/studies/{id}?show=names", 1),
      ("/studies/{id}?show=pairs", 2),
    ]
    for (address, row_count) in searches {
      tab = admin.open_tab(address)
      tab.type(css("input[type=search]"), typed)
      wait(1s)
      expect tab.texts(css("tbody tr")).map(row => row.contains(written))
        == List.filled(row_count, true)
    }
  })
}
