// Names, titles and spots that are written from right to left, or that try to turn the text around.
import calls { Edit }
import test_tabs { BrowserTab, css, open_tab }
import server/scenarios { checkpoint, wait }
import ../share/item_details { ItemDetails }
import ../share/spot_details { SpotDetails }
import ./chat
import ./helpers { Village, confirm_first, edit_item, first_plan, set_up_village, with_a_proposal }
import ./items
import ./spots
import ./town { change_settings }
import ./week { add_by_form }
import ./account { signed_in }
import ./main { play }
import ./naming { rename }
import ./upgrade { misnamed_board, play_upgraded }

with scenarios, test_tabs

// The line under a card's title is as wide as its words.
fn is_price_at_the_right(tab: BrowserTab) -> Bool {
  (line, price) = (tab.bounding_box(css(".deal")), tab.bounding_box(css(".deal b")))
  (line.x + line.width - price.x - price.width).abs() < 1.0
}

test "a name and a title that were saved with U+202E don't turn the price around" {
  play_upgraded(misnamed_board, () => {
    tab = signed_in("bo").open_tab("/handovers")
    expect is_price_at_the_right(tab) and tab.texts(css(".deal")) == ["From Ann · $91"]
    tab.click("Suggest another time")
    expect tab.texts(css("dialog hgroup p")) == [
      "If Ann accepts, Bike ($91) is confirmed for the new time. Until then, it stays at Mar 2, 8:30–8:40 AM.",
    ]
  })
}

test "an Arabic or a Hebrew name is welcome, and the price comes after it" {
  play_upgraded(misnamed_board, () => {
    name = each("سارة", "שרה")
    rename(signed_in("ann"), name)
    tab = signed_in("bo").open_tab("/handovers")
    expect is_price_at_the_right(tab) and tab.texts(css(".deal")) == ["From {name} · $91"]
  })
}

// ## Every screen
// Unicode's rules keep text from reordering what's around it if it's in a <bdi>, or between U+2068
// and U+2069, and has nothing in it that ends that early or leaves it open. So each screen is shown
// Hebrew in every name, title and spot, and none of it may be anywhere else.

const last_letter = 'ת'

// What someone might put in a text to get out of its isolation.
const tricks: [Str; 7] = [
  "",
  "\u{202e}",
  "\u{2069}\u{202e}",
  "\u{2067}",
  "\u{202b}\u{202c}\u{2066}",
  "\u{2029}",
  "\u{1c}\u{85}",
]

fn hebrew(number: Int, trick: Str) -> Text { "א{number}{trick}ב{last_letter}" }

// How many Hebrew words aren't between U+2068 and U+2069.
fn count_loose(text: Str) -> Int {
  var count = 0, is_inside = false
  for character in text.chars {
    expect character is not '\u{202a}'..='\u{202e}' | '\u{2066}' | '\u{2067}'
    expect character is not '\u{1c}' | '\u{85}' | '\u{2029}'
    if character is '\u{2068}' | '\u{2069}' {
      expect is_inside == (character == '\u{2069}')
      is_inside = not is_inside
    }

    if character == last_letter and not is_inside { count += 1 }
  }

  expect not is_inside
  count
}

fn expect_all_isolated(tab: BrowserTab) {
  shown = tab.texts(css("body")).join("")
  expect shown.contains("{last_letter}")
  expect count_loose(shown) == tab.texts(css("bdi")).sum(text => count_loose(text))
  for text in tab.texts(css("option")) + [tab.title()] { expect count_loose(text) == 0 }
}

test "in Chromium, no title gets out of its isolation and past the price" {
  set_time_limit(2m)
  play(() => {
    Village { ann, bo, kite, .. } = with_a_proposal()
    title = hebrew(1, tricks[each(0..tricks.size)])
    edit_item(ann, kite, ItemDetails { title, price: 91 })
    confirm_first(ann)
    tab = bo.open_tab("/items/{kite}")
    (shown, price) = (tab.bounding_box(css(".edited bdi")), tab.bounding_box(css(".edited b")))
    expect shown.x + shown.width < price.x
  })
}

test "no name, title or spot can reorder the text around it, on a screen, in a mail or in a calendar" {
  set_time_limit(2m)
  play(() => {
    Village { admin, ann, bo, gate, .. } = set_up_village()
    trick = tricks[each(0..tricks.size)]
    rename(ann, hebrew(1, "\u{2029}"))
    rename(bo, hebrew(2, ""))
    change_settings(admin, town => town.name = hebrew(3, trick))
    renamed = SpotDetails { name: hebrew(4, trick), directions: hebrew(5, trick) }
    _ = admin.send(Server.spots.update(gate, Edit.of(SpotDetails { name: "Gate" }, renamed)))
    lamp = ItemDetails { title: hebrew(6, trick), price: 91 }
    (lamp_id, since) = (ann.send(Server.items.post(lamp)), checkpoint())
    expect_all_isolated(open_tab("/", browser: "visitor"))

    organizing = admin.open_tab("/items/{lamp_id}")
    organizing.click("Take down as organizer")
    expect_all_isolated(organizing)
    organizing.visit("/people")
    expect_all_isolated(organizing)
    organizing.visit("/spots")
    organizing.click(css("li:first-child button", text: "Close"))
    expect_all_isolated(organizing)

    buying = bo.open_tab("/")
    expect_all_isolated(buying)
    buying.visit("/week")
    add_by_form(buying, "Library", ["Tuesdays"], "08:30", "10:00")
    expect buying.has_text(css("form"), "you're already at")
    expect_all_isolated(buying)
    buying.visit("/items/{lamp_id}")
    buying.click("Propose Mar 2, 8:30–8:40 AM")
    expect_all_isolated(buying)

    edit_item(ann, lamp_id, ItemDetails { ..lamp, title: hebrew(7, trick) })
    ann.send(Server.chat.send(first_plan(ann).value.id, "See you there"))
    selling = ann.open_tab("/items/{lamp_id}")
    for button in ["Confirm", "Suggest another time", "Suggest Mar 2, 8:35–8:45 AM", "Call off"] {
      selling.click(button)
      expect_all_isolated(selling)
    }

    selling.visit("/selling")
    expect_all_isolated(selling)
    buying.visit("/handovers")
    expect_all_isolated(buying)
    expect count_loose(buying.attribute(css("input[name=text]"), "placeholder") else never) == 0

    // A calendar's place and a mail's title each have a line to themselves.
    buying.click("Add to calendar")
    file = buying.downloads()[0].text().replace("\r\n ", "")
    expect count_loose(file.lines().first_where(it => it.starts_with("SUMMARY")) else never) == 0
    wait(1m)
    mail = since.outgoing_calls("MAIL").map(call => call.body.replace("\n{lamp.title}\n", "\n"))
    expect mail.size == 4 and mail.all(body => count_loose(body) == 0)
  })
}

// Stet writes this notice itself, with the words in site/catalogs/en.json.
test "a title is isolated where a form says that it changed while it was being edited" {
  play(() => {
    Village { ann, kite, .. } = set_up_village()
    tab = ann.open_tab("/selling/{kite}/edit")
    tab.type("What is it?", "Red kite")
    edit_item(ann, kite, ItemDetails { title: hebrew(1, ""), price: 3 })
    wait(10s)
    tab.click("Save")
    expect_all_isolated(tab)
  })
}
