import test_tabs { css }
import server/scenarios { anonymous }
import ./account { joined, signed_in }
import ./main { play }

with scenarios

test "an organizer lists spots, but not two with one name" with test_tabs {
  play(() => {
    tab = signed_in("admin").open_tab("/spots")
    expect tab.is_visible("No spots yet") and tab.is_visible("Choose your time zone")
    for name in ["Library", "School gate", " LIBRARY"] {
      tab.type("Name", name)
      tab.click("Add spot")
    }

    expect tab.is_visible("There's already a spot with that name.")
    expect tab.texts(css(".spots strong")) == ["Library", "School gate"]
  })
}

test "a member sees the spots but can't add one, and a visitor can't see them" {
  play(() => {
    adding = Server.spots.add(SpotDetails { name: "Library" })
    ann = joined("ann")
    expect ann.send(adding) fails e and e.kind is :forbidden
    _ = signed_in("admin").send(adding)
    expect ann.send(Server.spots.list()).size == 1
    expect anonymous().send(Server.spots.list()) fails e and e.kind is :signed_out
  })
}

test "an organizer renames, closes and reopens a spot, and a member can't" with test_tabs {
  play(() => {
    (admin, ann, library) = (signed_in("admin"), joined("ann"), SpotDetails { name: "Library" })
    id = admin.send(Server.spots.add(library))
    expect ann.send(Server.spots.set_open(id, false)) fails e and e.kind is :forbidden
    expect ann.send(Server.spots.update(id, Edit.of(library, library))) fails e
      and e.kind is :forbidden

    tab = admin.open_tab("/spots")
    tab.click("Edit Library")
    tab.type(css("dialog input[required]"), "Old library")
    tab.click("Save")
    tab.click("Close Old library")
    tab.click("Close it")
    expect tab.is_visible("Closed") and not ann.send(Server.spots.list())[0].is_open
    tab.click("Reopen Old library")
    expect ann.send(Server.spots.list())[0].is_open
  })
}
