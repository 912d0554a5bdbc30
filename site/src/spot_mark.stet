// Finding a spot, and drawing its icon in its color.
import icons { Icon }
import ../../share/spot_details { SpotKind }
import ../../src/spots { Spot }

pub fn find_spot(all_spots: [Spot], id: Str) -> read Spot? {
  all_spots.first_where(it => it.id == id)
}

pub view SpotMark(spot: Spot) {
  <span class="spot-mark tone-{spot.hue}"><Icon name={icon_for(spot.details.kind)}/></span>
}

table icon_for(kind: SpotKind) -> icons.Drawing {
  :school  => icons.school
  :library => icons.library
  :park    => icons.trees
  :transit => icons.train_front
  :shop    => icons.store
  :cafe    => icons.coffee
  :sport   => icons.volleyball
  :other   => icons.map_pin
}
