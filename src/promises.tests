// What the page promises about a sort is compared with what people can really get to see.
import test_tabs { open_tab }
import extra/data_table { Query }
import server/scenarios { TestClient }
import ./account { joined }
import ./fixtures { cars_and_family, closing, open_study, take_part }
import ./handover
import ./main { play }
import ./people { invited }
import ./roles { Role }
import ./sort_list

with scenarios

// They try to push its researcher out, to take the study over and close it, and to read its sorts.
fn gets_to_see(person: TestClient, study_id: Str, researcher_id: Str) -> Bool {
  _ = person.post_call(Server.people.set_role(researcher_id, :participant))
  _ = person.post_call(Server.handover.take_over(study_id))
  _ = person.post_call(closing(person, study_id) catch _ { return false })
  person.post_call(Server.sort_list.page(study_id, Query {})).contains("Family")
}

test "a screen that says who can't see a sort also names everyone who can" with test_tabs {
  role = Role.all[each(0..Role.all.size)]
  play(() => {
    (rita, rita_id) = invited("rita", :researcher)
    id = open_study(rita)
    ann = joined("ann")
    tabs = [open_tab("/"), ann.open_tab("/"), ann.open_tab("/sort/{id}")]
    screens = tabs.map(tab => tab.screen())
    take_part(id, "bo", cars_and_family)

    person = if role is :researcher { rita } else { invited("cy", role).0 }
    can_see = gets_to_see(person, id, rita_id)
    for screen in screens {
      expect screen.contains(if can_see { role.name } else { "No other {role.name}" })
    }
  })
}
