import test_tabs { open_blank_tab, open_tab }
import server/scenarios { TestClient, anonymous, checkpoint }
import ./account { join_by_form, joined, mailed_code, sign_in_by_form, signed_in }
import ../share/item_details { ItemDetails }
import ./handover { Terms }
import ./helpers { in_march }
import ./main { play }
import ./people { invited }

with scenarios

pub fn change_settings(organizer: TestClient, change: fn(edit TownSettings)) {
  saved = organizer.send(Server.town.settings())
  var changed = copy saved
  change(edit changed)
  _ = organizer.send(Server.town.update(Edit.of(saved, changed)))
}

test "an organizer sets up the board, and a visitor sees its name and joins" with test_tabs {
  play(() => {
    admin = signed_in("admin")
    tab = open_blank_tab()
    tab.set_time_zone("Europe/London")
    tab.visit("/settings")
    sign_in_by_form(tab, "admin", "a-password")
    tab.type("Neighborhood", "Elm Park")
    tab.click("Use this device's zone, Europe/London")
    tab.type("Currency", "pounds")
    tab.click("Save")
    expect tab.is_visible("Enter three capital letters, such as USD or EUR.")
    tab.type("Currency", "GBP")
    tab.click("Save")
    saved = admin.send(Server.town.settings())
    expect saved.zone == "Europe/London" and saved.currency == "GBP"

    visitor = open_tab("/", browser: "phone")
    expect visitor.is_visible("Elm Park")
    join_by_form(visitor, "ann")
    expect visitor.is_visible("Account menu")
  })
}

test "only an organizer changes the settings, and only to a zone that exists" {
  play(() => {
    expect change_settings(joined("ann"), town => town.name = "Mine") fails e
      and e.kind is :forbidden
    expect change_settings(signed_in("admin"), town => town.zone = "Mars/Olympus") fails e
      and e.message == "Choose a time zone from the list."
  })
}

test "on an invitation-only board, even a code that was mailed earlier lets nobody in"
    with test_tabs {
  play(() => {
    since = checkpoint()
    _ = anonymous().post_call(Server.account.join("Mal", "mal@example.com", "a-password", none))
    joining = Server.account.join("Mal", "mal@example.com", "a-password", mailed_code("mal", since))
    change_settings(signed_in("admin"), town => town.is_invitation_only = true)

    expect anonymous().send(joining) fails e and e.message == "You need an invitation to join."
    expect not open_tab("/").is_visible("Create an account")
    expect invited("bo").0.send(Server.account.me()).name == "bo"
  })
}

test "terms from an earlier release keep the currency that their board had, whichever it was" {
  terms = Terms {
    details: ItemDetails { title: "Kite", price: 3 },
    meeting: in_march("gate", 2, "08:30"),
  }

  var db = State { town: Town { currency: "EUR" } }
  for currency in ["GBP", "JPY"] {
    save(edit db, Town { currency })
    expect db.town.currency == currency and db.currency_of(terms) == "EUR"
  }
}
