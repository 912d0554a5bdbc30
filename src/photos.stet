// An item's photo.
import calls
import server/backend { After, Request, Tx, User }
import server/backend_uploads { SavedFile }
import server/http
import ./access
import ./state { database, Listing, Photo, State }

data NewPhoto { item_id: Text, photo: calls.Upload<2_000_000> }

NewPhoto is backend_uploads.Change {
  fn save(self, user: User, edit db: State, edit tx: Tx, file: SavedFile) {
    listing = access.listing_to_change(db, user, @item_id)
    if not file.is_picture() { fail calls.invalid("That file isn't a picture.") }
    db.listings.put(@item_id, Listing { ..listing, photo: Photo { id: tx.new_id(), file } })
  }
}

export mutation set(
  _user: User,
  item_id: Text,
  photo: calls.Upload<2_000_000>,
) -> After<NewPhoto, ()> {
  run in background

  After(NewPhoto { item_id, photo })
}

export mutation remove(user: User, edit db: State, item_id: Text) {
  listing = access.listing_to_change(db, user, item_id)
  db.listings.put(item_id, Listing { ..listing, photo: none })
}

// Whoever may see an item may see its photo.
pub fn send(caller: http.SignedIn<Text>, edit out: http.Stream, request: Request, id: Str) {
  backend_uploads.send(
    request,
    caller,
    database.state(),
    database.upload_folder(),
    edit out,
    (db, user) => {
      access.listing(db, user, id).photo?.file else fail calls.not_found()
    },
  )
}
