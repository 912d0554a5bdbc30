import test_tabs { css, open_blank_tab, open_tab }
import server/scenarios { TestClient, anonymous, checkpoint, kill, start, wait }
import ./account { join_by_form, joined, mailed_code, sign_in_by_form, signed_in }
import ../share/item_details { ItemDetails }
import ./handover { Terms }
import ./helpers { in_march }
import ./main { play, play_from }
import ./people { invited }

with scenarios

pub fn change_settings(organizer: TestClient, change: fn(edit TownSettings)) {
  saved = organizer.send(Server.town.settings())
  var changed = copy saved
  change(edit changed)
  _ = organizer.send(Server.town.update(Edit.of(saved, changed)))
}

test "an organizer sets up the board, and a visitor sees its name and joins" with test_tabs {
  play(() => {
    admin = signed_in("admin")
    tab = open_blank_tab()
    tab.set_time_zone("Europe/London")
    tab.visit("/settings")
    sign_in_by_form(tab, "admin", "a-password")
    tab.type("Neighborhood", "Elm Park")
    tab.click("Use this device's zone, Europe/London")
    expect tab.has_text(css("form"), "already been proposed keep their own currency")
    tab.type("Currency", "pounds")
    tab.click("Save")
    expect tab.is_visible("Enter three capital letters, such as USD or EUR.")
    tab.type("Currency", "GBP")
    tab.click("Save")
    saved = admin.send(Server.town.settings())
    expect saved.zone == "Europe/London" and saved.currency == "GBP"

    visitor = open_tab("/", browser: "phone")
    expect visitor.is_visible("Elm Park")
    join_by_form(visitor, "ann")
    expect visitor.is_visible("Account menu")
  })
}

test "only an organizer changes the settings, and only to a zone that exists" {
  play(() => {
    expect change_settings(joined("ann"), town => town.name = "Mine") fails e
      and e.kind is :forbidden
    expect change_settings(signed_in("admin"), town => town.zone = "Mars/Olympus") fails e
      and e.message == "Choose a time zone from the list."
  })
}

test "on an invitation-only board, even a code that was mailed earlier lets nobody in"
    with test_tabs {
  play(() => {
    since = checkpoint()
    _ = anonymous().post_call(Server.account.join("Mal", "mal@example.com", "a-password", none))
    joining = Server.account.join("Mal", "mal@example.com", "a-password", mailed_code("mal", since))
    change_settings(signed_in("admin"), town => town.is_invitation_only = true)

    expect anonymous().send(joining) fails e and e.message == "You need an invitation to join."
    expect not open_tab("/").is_visible("Create an account")
    expect invited("bo").0.send(Server.account.me()).name == "bo"
  })
}

fn expect_invitation_only() {
  (tab, since) = (open_tab("/"), checkpoint())
  expect tab.is_visible("New here? Ask an organizer to invite you.")
  expect not tab.is_visible("Create an account")
  expect anonymous().send(Server.account.join("Mal", "mal@example.com", "a-password", none)) fails e
    and e.message == "You need an invitation to join."
  wait(1m)
  expect since.outgoing_calls("MAIL").is_empty()
}

test "a new board is invitation-only until an organizer opens it" with test_tabs {
  play_from([], () => {
    expect_invitation_only()
    expect invited("cy").0.send(Server.account.me()).name == "cy"
    expect_invitation_only()

    tab = signed_in("admin").open_tab("/settings")
    expect tab.has_text(css("form"), "anyone could join and work out sellers' weeks and days away")
    tab.click("Invitation only")
    tab.click("Save")
    kill()
    start(["ADMIN_EMAIL=second@example.com"])
    expect joined("Di").send(Server.account.me()).name == "Di"
  })
}

test "a board that starts with no admin is invitation-only, and stays so when it gets one"
    with test_tabs {
  scenarios.run(main.main, () => {
    expect_invitation_only()
    kill()
    start(["ADMIN_EMAIL=admin@example.com", "ADMIN_PASSWORD=a-password"])
    expect signed_in("admin").send(Server.town.settings()).is_invitation_only
    expect_invitation_only()
  })
}

test "terms from an earlier release keep the currency that their board had, whichever it was" {
  terms = Terms {
    details: ItemDetails { title: "Kite", price: 3 },
    meeting: in_march("gate", 2, "08:30"),
  }

  var db = State { town: Town { currency: "EUR" } }
  for currency in ["GBP", "JPY"] {
    save(edit db, Town { currency })
    expect db.town.currency == currency and db.currency_of(terms) == "EUR"
  }
}
