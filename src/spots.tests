import test_tabs { css }
import server/scenarios { anonymous }
import ./account { joined, signed_in }
import ./main { play }

with scenarios

test "an organizer lists spots, but not two with one name" with test_tabs {
  play(() => {
    tab = signed_in("admin").open_tab("/spots")
    expect tab.is_visible("No spots yet")
    for name in ["Library", "School gate", " LIBRARY"] {
      tab.type("Name", name)
      tab.click("Add spot")
    }

    expect tab.is_visible("There's already a spot with that name.")
    expect tab.texts(css(".spots strong")) == ["Library", "School gate"]
  })
}

test "a member sees the spots but can't add one, and a visitor can't see them" {
  play(() => {
    adding = Server.spots.add(SpotDetails { name: "Library" })
    ann = joined("ann")
    expect ann.send(adding) fails e and e.kind is :forbidden
    _ = signed_in("admin").send(adding)
    expect ann.send(Server.spots.list()).size == 1
    expect anonymous().send(Server.spots.list()) fails e and e.kind is :signed_out
  })
}
