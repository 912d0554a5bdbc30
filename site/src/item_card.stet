// How an item looks wherever it's shown.
import icons { Icon }
import ../../share/item_details { Category }
import ../../src/agenda { Entry }
import ../../src/items { Availability, Item }
import ./parts { Isolated }
import ./wording { price_text }

// `children` go at the foot of the card.
pub view ItemCard(item: Item, children: view()) {
  <li>
    <a class="item-card" href="/items/{item.id}">
      <ItemPicture item={item}/>
      <span class="price">{price_text(item.details.price, item.currency)}</span>
      <h3><Isolated text={item.details.title}/></h3>
      <div class="foot">children()</div>
    </a>
  </li>
}

// The item as it was proposed, if one of the viewer's `handovers` has settled that.
pub fn as_agreed(item: Item, handovers: [Entry]) -> Item? {
  agreed = try handovers.first_where(
    it => it.item_id == item.id and it.plan.stage is :confirmed | :completed
  )
  Item { ..item, details: agreed.plan.details, currency: agreed.plan.currency }
}

pub view ItemPicture(item: Item) {
  (icon, hue) = look_of(item.details.category)

  <div class="picture tone-{hue}">
    if photo_address(item) is some(address) {
      <img src={address} alt="" loading="lazy"/>
    } else {
      <Icon name={icon}/>
    }
  </div>
}

pub fn photo_address(item: Item) -> Url? {
  version = try item.photo_id
  "/photos/{item.id}?version={version}"
}

table look_of(category: Category) -> (icons.Drawing, Int) {
  :kids    => (icons.baby, 1)
  :clothes => (icons.shirt, 2)
  :books   => (icons.book_open, 3)
  :games   => (icons.puzzle, 4)
  :home    => (icons.lamp, 6)
  :garden  => (icons.sprout, 5)
  :sport   => (icons.bike, 1)
  :gadgets => (icons.headphones, 2)
  :other   => (icons.package, 3)
}

pub view AvailabilityBadge(availability: Availability) {
  match availability {
    :on_offer => <span class="badge success">"On offer"</span>
    :promised => <span class="badge warning">"Promised"</span>
    :sold => <span class="badge">"Handed over"</span>
    :withdrawn => <span class="badge">"Withdrawn"</span>
    :taken_down => <span class="badge danger">"Taken down"</span>
  }
}
