import test_tabs { css }
import server/scenarios
import ./account { joined, signed_in }
import ./main { play }
import ./people { invited }

with scenarios

pub fn sample_details(hand_size: Int = 4) -> Details {
  Details { title: "City services", instructions: "Sort them your way.", hand_size }
}

test "a researcher starts a study, and is told of a mistake in it" with test_tabs {
  play(() => {
    tab = signed_in("admin").open_tab("/studies")
    tab.click("New study")
    tab.type("Title", "City services")
    tab.type("Cards for each person", "1")
    tab.click("Create study")
    expect tab.is_visible("Deal each person from 2 to 40 cards.")
    tab.type("Cards for each person", "12")
    tab.click("Create study")
    expect tab.texts(css(".tile h2")) == ["City services"]
  })
}

test "only researchers have studies, and each sees only their own" {
  play(() => {
    (rita, _) = invited("rita", :researcher)
    _ = rita.send(Server.studies.create(sample_details()))
    expect rita.send(Server.studies.mine()).size == 1
    expect signed_in("admin").send(Server.studies.mine()).is_empty()
    expect joined("ann").send(Server.studies.create(sample_details())) fails e
      and e.message == "That's only for researchers."
  })
}
