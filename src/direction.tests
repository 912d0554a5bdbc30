// Names, titles and spots that are written from right to left, or that try to turn the text around.
import test_tabs { BrowserTab, css }
import server/scenarios
import ./account { joined, signed_in }
import ./main { play }
import ./naming { own_name, rename }
import ./upgrade { play_misnamed }

with scenarios, test_tabs

// The line under a card's title is as wide as its words.
fn is_price_at_the_right(tab: BrowserTab) -> Bool {
  (line, price) = (tab.bounding_box(css(".deal")), tab.bounding_box(css(".deal b")))
  (line.x + line.width - price.x - price.width).abs() < 1.0
}

test "a name and a title that were saved with U+202E don't turn the price around" {
  play_misnamed(() => {
    tab = signed_in("bo").open_tab("/handovers")
    expect is_price_at_the_right(tab) and tab.texts(css(".deal")) == ["From Ann · $91"]
    tab.click("Suggest another time")
    expect tab.texts(css("dialog hgroup p")) == [
      "If Ann accepts, Bike ($91) is confirmed for the new time. Until then, it stays at Mar 2, 8:30–8:40 AM.",
    ]
  })
}

test "an Arabic or a Hebrew name is welcome, and the price comes after it" {
  play_misnamed(() => {
    name = each("سارة", "שרה")
    rename(signed_in("ann"), name)
    tab = signed_in("bo").open_tab("/handovers")
    expect is_price_at_the_right(tab) and tab.texts(css(".deal")) == ["From {name} · $91"]
  })
}

test "a new name is refused if it has a character that sets a direction" {
  play(() => {
    cy = joined("Cy")
    for name in ["Cy\u{202e}", "\u{202e}oB"] {
      expect rename(cy, name) fails e and e.message.contains("sets the direction of text")
    }

    expect own_name(cy) == "Cy"
  })
}
