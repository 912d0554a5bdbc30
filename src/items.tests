import test_tabs { css }
import server/scenarios { kill, start, wait }
import ./account { joined, signed_in }
import ./helpers {
  Village, agree_on, call_off_first, edit_item, in_march, post_item, set_up_village,
  with_bo_confirmed_and_cy_on_hold,
}
import ./main { play }

with scenarios

const kite = ItemDetails { title: "Kite", price: 3 }

test "only its seller can edit, withdraw or put back an item" {
  play(() => {
    (ann, other) =
      (joined("ann"), if each(true, false) { joined("bo") } else { signed_in("admin") })
    id = post_item(ann, "Kite")
    expect edit_item(other, id, kite) fails e and e.kind is :forbidden
    expect other.send(Server.items.withdraw(id)) fails e and e.message == "That isn't your item."

    ann.send(Server.items.withdraw(id))
    expect other.send(Server.items.one(id)) fails e and e.kind is :not_found
    expect other.send(Server.items.put_back(id)) fails e and e.kind is :not_found
    ann.send(Server.items.put_back(id))
    expect other.send(Server.items.one(id)).availability is :on_offer
  })
}

test "only an organizer can take an item down, and its seller can't undo that" {
  play(() => {
    ann = joined("ann")
    id = post_item(ann, "Kite")
    taking_down = Server.items.take_down(id, Seen.of(kite))
    expect joined("bo").send(taking_down) fails e and e.kind is :forbidden
    signed_in("admin").send(taking_down)
    expect ann.send(each(Server.items.put_back(id), Server.items.withdraw(id))) fails e
      and e.message == "An organizer has taken this item down."
  })
}

test "a member can offer 50 items at once" {
  play(() => {
    ann = joined("ann")
    first = post_item(ann, "Kite")
    for number in 2..=50 { _ = post_item(ann, "Mug {number}") }
    expect post_item(ann, "Hat") fails e and e.message.contains("up to 50")
    ann.send(Server.items.withdraw(first))
    _ = post_item(ann, "Hat")
    expect ann.send(Server.items.put_back(first)) fails e and e.message.contains("up to 50")
  })
}

test "an item whose handover is called off goes back on offer past the 50, and counts" {
  play(() => {
    Village { ann, bo, .. } = with_bo_confirmed_and_cy_on_hold()
    mugs = List.filled_by(50, _ => post_item(ann, "Mug"))
    call_off_first(bo)
    expect ann.send(Server.items.mine()).count(item => item.availability is :on_offer) == 51

    limit = "You can offer up to 50 items at once. Withdraw one first."
    expect post_item(ann, "Hat") fails e and e.message == limit
    ann.send(Server.items.withdraw(mugs[0]))
    expect post_item(ann, "Hat") fails e and e.message == limit
  })
}

test "withdrawing each item doesn't let a member post without end" {
  play(() => {
    ann = joined("ann")
    for _ in 0..100 { ann.send(Server.items.withdraw(post_item(ann, "Mug"))) }
    expect post_item(ann, "Hat") fails e and e.message.contains("100 items a day")
  })
}

test "each member can post 100 items in 24 hours, however those leave the board" {
  play(() => {
    Village { admin, ann, bo, gate, .. } = set_up_village()
    fate = each(Availability.withdrawn, Availability.taken_down, Availability.promised)
    for _ in 0..100 {
      id = post_item(bo, "Kite")
      match fate {
        :withdrawn => bo.send(Server.items.withdraw(id))
        :taken_down => admin.send(Server.items.take_down(id, Seen.of(kite)))
        else => agree_on(bo, ann, id, in_march(gate, 4, "08:30"))
      }
    }

    wait(23h + 59m)
    expect post_item(bo, "Hat") fails e and e.kind is :invalid
    _ = post_item(ann, "Hat")
    wait(1m)
    _ = post_item(bo, "Hat")
  })
}

test "an item is posted once, even if it's sent again after the server is killed" {
  play(() => {
    ann = joined("ann")
    same_call = ann.with_header("idempotency-key", "k1")
    _ = post_item(same_call, "Kite")
    kill()
    start([])
    _ = post_item(same_call, "Kite")
    expect ann.send(Server.items.mine()).size == 1
  })
}

// ## Through the page

test "a member posts an item, edits it, withdraws it and puts it back" with test_tabs {
  play(() => {
    tab = joined("ann").open_tab("/selling")
    expect tab.is_visible("You aren't selling anything")
    tab.click("Sell something")
    tab.type("What is it?", "Kite")
    tab.type("Price in USD", "-1")
    tab.click("Post it")
    expect tab.is_visible("Enter a price from 0 to 100,000.")
    tab.type("Price in USD", "2.5")
    tab.click("Post it")
    expect tab.texts(css(".asking")) == ["$2.50"] and tab.is_visible("fill in your week")

    tab.click("Edit")
    tab.type("Price in USD", "0")
    tab.click("Save")
    tab.click("Withdraw")
    tab.click("My items")
    expect tab.texts(css(".price, .item-card h3, .item-card .badge"))
      == ["Free", "Kite", "Withdrawn"]
    tab.click(css(".item-card"))
    tab.click("Put back on the board")
    expect tab.is_visible("On offer")
  })
}

test "an item is posted once, whatever the network does" with test_tabs {
  play(() => {
    ann = joined("ann")
    tab = ann.open_tab("/selling/new")
    tab.type("What is it?", "Kite")
    tab.type("Price in USD", "3")
    tab.set_network(each(:lost_request(1), :lost_reply(1), :repeat(5s)))
    tab.click("Post it")
    wait(45s)
    expect ann.send(Server.items.mine()).size == 1 and tab.texts(css(".asking")) == ["$3"]
  })
}

test "an organizer takes an item down from its page" with test_tabs {
  play(() => {
    ann = joined("ann")
    address = "/items/{post_item(ann, "Kite")}"
    expect not joined("bo").open_tab(address).is_visible("Take down as organizer")
    tab = signed_in("admin").open_tab(address)
    tab.click("Take down as organizer")
    tab.click("Take it down")
    expect tab.address() == "/" and ann.open_tab(address).is_visible("Taken down")
  })
}
