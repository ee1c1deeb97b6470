import test_tabs { css }
import server/scenarios
import ./account { joined, signed_in }
import ./fixtures { sample_details }
import ./main { play }
import ./people { invited }

with scenarios

test "a researcher starts a study, and is told of a mistake in it" with test_tabs {
  play(() => {
    tab = signed_in("admin").open_tab("/studies")
    tab.click("New study")
    tab.type("Title", "City services")
    tab.type("Cards for each person", "1")
    tab.click("Create study")
    expect tab.is_visible("Deal each person from 2 to 40 cards.")
    tab.type("Cards for each person", "12")
    tab.click("Create study")
    tab.type("Title", "County services")
    tab.click("Save details")
    tab.reload()
    expect tab.value("Cards for each person") == "12"
    tab.click("Add common services")
    tab.click("Your studies")
    expect tab.texts(css(".tile > *")) == ["Draft", "County services", "28 cards"]
  })
}

test "only researchers have studies, and each sees only their own" {
  play(() => {
    (rita, _) = invited("rita", :researcher)
    _ = rita.send(Server.studies.create(sample_details()))
    expect rita.send(Server.studies.mine()).size == 1
    expect signed_in("admin").send(Server.studies.mine()).is_empty()
    expect joined("ann").send(Server.studies.create(sample_details())) fails e
      and e.message == "That's only for researchers."
  })
}
