// Follows the example in README.md, so change the two together.
import test_tabs { BrowserTab, css, open_tab }
import server/scenarios { checkpoint, wait }
import ./account { mailed_code, sign_in_by_form }
import ./agenda { tickets }
import ./main { play_from }
import ./week { add_by_form }

with scenarios, test_tabs

fn add_saturdays(tab: BrowserTab, from: Str, until: Str) {
  tab.click("My week")
  add_by_form(tab, "Library", ["Saturdays"], from, until)
}

test "README.md's example goes from an empty board to a confirmed handover" {
  play_from([], () => {
    (seller, since) = (open_tab("/"), checkpoint())
    sign_in_by_form(seller, "admin", "a-password")
    seller.click("List spots")
    seller.type("Name", "Library")
    seller.click("Add spot")
    seller.click("People")
    seller.type("Their name", "Bo")
    seller.type("Their email", "bo@example.com")
    seller.click("Invite")
    add_saturdays(seller, "10:00", "12:00")
    seller.click("My items")
    seller.click("Sell something")
    seller.type("What is it?", "Kite")
    seller.type("Price in USD", "3")
    seller.click("Post it")

    buyer = open_tab("/reset#{mailed_code("bo", since)}", browser: "private window")
    buyer.type("Password", "another-password")
    buyer.click("Set password")
    buyer.click("Sign in with it")
    sign_in_by_form(buyer, "bo", "another-password")
    add_saturdays(buyer, "11:00", "13:00")
    buyer.click("Board")
    expect buyer.texts(css(".item-card .next")) == ["11:00 AM–12:00 PM at Library"]
    buyer.click(css(".item-card"))
    buyer.click("Propose Mar 6, 11:00–11:10 AM")

    seller.click(css("nav [href='/handovers']"))
    seller.click("Confirm")
    buyer.click(css("nav [href='/handovers']"))
    wait(10s)
    expect tickets(seller, "Upcoming")
      == "Saturday, Mar 6, 11:00–11:10 AM, Kite, To Bo · $3, Confirmed, Library"
    expect tickets(buyer, "Upcoming")
      == "Saturday, Mar 6, 11:00–11:10 AM, Kite, From Admin · $3, Confirmed, Library"
  })
}
