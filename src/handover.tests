import test_tabs { css }
import server/scenarios
import ./account { signed_in }
import ./fixtures { open_study, researcher }
import ./main { play }
import ./people { invited }
import ./sorting

with scenarios

test "an admin takes over a study, but only once its researcher has left" with test_tabs {
  play(() => {
    (admin, (rita, rita_id)) = (signed_in("admin"), invited("rita", :researcher))
    id = open_study(rita)
    expect admin.send(Server.handover.left_behind()).is_empty()
    expect admin.send(Server.handover.take_over(id)) fails e
      and e.message == "This study has a researcher."

    admin.send(
      each(Server.people.set_disabled(rita_id, true), Server.people.set_role(rita_id, :participant))
    )
    tab = admin.open_tab("/studies")
    tab.click("Take over City services")
    expect tab.texts(css("h2")) == ["City services"]
  })
}

test "nobody takes over a study who took part in it, or who isn't an admin" {
  play(() => {
    (admin, (rita, rita_id)) = (signed_in("admin"), invited("rita", :researcher))
    id = open_study(rita)
    admin.send(Server.sorting.begin(id))
    admin.send(Server.people.set_disabled(rita_id, true))
    expect admin.send(Server.handover.take_over(id)) fails e and e.message.contains("You took part")
    expect researcher("omar").send(Server.handover.take_over(id)) fails e and e.kind is :forbidden
  })
}
