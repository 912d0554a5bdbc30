import server/scenarios { kill, start }
import ./account { joined, signed_in }
import ./helpers { post_item }
import ./main { play }

with scenarios

const kite = ItemDetails { title: "Kite", price: 3 }

test "only its seller can edit, withdraw or put back an item" {
  play(() => {
    (ann, other) =
      (joined("ann"), if each(true, false) { joined("bo") } else { signed_in("admin") })
    id = post_item(ann, "Kite")
    expect other.send(Server.items.update(id, Edit.of(kite, kite))) fails e and e.kind is :forbidden
    expect other.send(Server.items.withdraw(id)) fails e and e.message == "That isn't your item."

    ann.send(Server.items.withdraw(id))
    expect other.send(Server.items.one(id)) fails e and e.kind is :not_found
    expect other.send(Server.items.put_back(id)) fails e and e.kind is :not_found
    ann.send(Server.items.put_back(id))
    expect other.send(Server.items.one(id)).availability is :on_offer
  })
}

test "only an organizer can take an item down, and its seller can't undo that" {
  play(() => {
    ann = joined("ann")
    id = post_item(ann, "Kite")
    taking_down = Server.items.take_down(id, Seen.of(kite))
    expect joined("bo").send(taking_down) fails e and e.kind is :forbidden
    signed_in("admin").send(taking_down)
    expect ann.send(each(Server.items.put_back(id), Server.items.withdraw(id))) fails e
      and e.message == "An organizer has taken this item down."
  })
}

test "a member can offer 50 items at once" {
  play(() => {
    ann = joined("ann")
    first = post_item(ann, "Kite")
    for number in 2..=50 { _ = post_item(ann, "Mug {number}") }
    expect post_item(ann, "Hat") fails e and e.message.contains("up to 50")
    ann.send(Server.items.withdraw(first))
    _ = post_item(ann, "Hat")
    expect ann.send(Server.items.put_back(first)) fails e and e.message.contains("up to 50")
  })
}

test "an item is posted once, even if it's sent again after the server is killed" {
  play(() => {
    ann = joined("ann")
    same_call = ann.with_header("idempotency-key", "k1")
    _ = post_item(same_call, "Kite")
    kill()
    start([])
    _ = post_item(same_call, "Kite")
    expect ann.send(Server.items.mine()).size == 1
  })
}
