import codec
import test_tabs { css }
import server/scenarios { TestClient, anonymous, becomes_true }
import ./account { joined }
import ./helpers { post_item }
import ./items
import ./main { play }

with scenarios

fn one_pixel_png() -> List<u8> {
  codec.from_base64(
    "iVBORw0KGgoAAAANSUhEUgAAAAEAAAABCAIAAACQd1PeAAAADElEQVR4nGP4fzMNAAUZAj9cFaQ4AAAAAElFTkSuQmCC"
  ) else never
}

pub fn set_photo(member: TestClient, item_id: Str, bytes: List<u8> = one_pixel_png()) {
  member.send(Server.photos.set(item_id, calls.Upload {
    client_file_name: "a.png",
    client_content_type: "image/png",
    bytes,
  }))
}

test "only its seller gives an item a photo, which is shown to whoever sees the item" {
  play(() => {
    (ann, bo) = (joined("ann"), joined("bo"))
    id = post_item(ann, "Kite")
    expect set_photo(bo, id) fails e and e.kind is :forbidden
    expect set_photo(ann, id, "<svg/>".bytes) fails e and e.message == "That file isn't a picture."
    set_photo(ann, id)
    expect bo.send(Server.photos.remove(id)) fails e and e.kind is :forbidden

    expect bo.get("/photos/{id}").status() == 200
      and anonymous().get("/photos/{id}").status() == 401
    ann.send(Server.items.withdraw(id))
    expect bo.get("/photos/{id}").status() == 404
  })
}

test "the page sends a photo's picture, and nothing else that was in its file" with test_tabs {
  play(() => {
    ann = joined("ann")
    id = post_item(ann, "Kite")
    tab = ann.open_tab("/items/{id}")
    tab.add_file("notes.png", "image/png", "not a picture")
    tab.drop_files(css(".drop-zone"), ["notes.png"])
    expect becomes_true(
      10s,
      () => tab.has_text(css("body"), "That file can't be read as a picture."),
    )

    tab.add_file("kite.png", "image/png", concat([one_pixel_png(), "12 Mill Lane"]))
    tab.drop_files(css(".drop-zone"), ["kite.png"])
    expect becomes_true(10s, () => tab.is_visible("Change photo"))
    sent = ann.get("/photos/{id}")
    expect sent.header("content-type") == "image/jpeg" and not sent.bytes().contains("Mill Lane")
    tab.click("Remove photo")
    expect ann.get("/photos/{id}").status() == 404
  })
}
