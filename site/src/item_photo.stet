// The large picture on an item's page, where its seller can add a photo.
import browser
import calls
import icons { Icon }
import uploads
import extra/zoomable { Zoomable }
import ../../src/items { Item }
import ../../src/photos
import ./item_card { ItemPicture, photo_address }

const longest_side = 1200

pub view ItemPhoto(item: Item) {
  if item.is_mine and item.availability is :on_offer | :withdrawn {
    <uploads.DropZone class="stack" on.files={attach(item.id, value)}>
      <Framed item={item}/>
      <div class="row">
        <uploads.FileButton accept="image/*" multiple={false} on.files={attach(item.id, value)}>
          <Icon name={icons.camera}/>
          if item.photo_id is none { "Add a photo" } else { "Change photo" }
        </uploads.FileButton>
        if item.photo_id is not none {
          <button class="ghost" on.click={await Server.photos.remove(item.id)}>
            "Remove photo"
          </button>
        }
      </div>
      <uploads.UploadList group={item.id}/>
    </uploads.DropZone>
  } else {
    <Framed item={item}/>
  }
}

view Framed(item: Item) {
  <div class="frame">
    if photo_address(item) is some(address) {
      <Zoomable label="Photo" fills={true}><img src={address} alt={item.details.title}/></Zoomable>
    } else {
      <ItemPicture item={item}/>
    }
  </div>
}

action attach(item_id: Text, files: List<File>) {
  queue if running

  file = files.first() else return
  _ = await uploads.send(file, group: item_id, () => {
    smaller = await shrunk(file) catch _ {
      fail calls.invalid("That file can't be read as a picture.")
    }

    await Server.photos.set(item_id, smaller)
  })
}

// Drawing a photo afresh also leaves behind its record of where it was taken, which is often home.
fn shrunk(file: File) -> File {
  picture = await window.create_image_bitmap(file)
  longest = max(max(picture.width, picture.height), longest_side)
  width = (picture.width * longest_side).ceil_div(longest)
  height = (picture.height * longest_side).ceil_div(longest)

  canvas = OffscreenCanvas(width, height)
  pen = canvas.get_context("2d") else panic("a new canvas has a 2D context")
  pen.fill_style = "white"
  pen.fill_rect(0, 0, width, height)
  pen.draw_image(picture, 0, 0, width, height)
  File(
    [await canvas.convert_to_blob(type: "image/jpeg", quality: 0.82)],
    "photo.jpg",
    type: "image/jpeg",
  )
}
