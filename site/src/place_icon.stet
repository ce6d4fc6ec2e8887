// How each kind of place looks, so that a place is easy to spot on any screen.
import icons { Icon }
import ../../src/places { PlaceKind }

pub table kind_label(kind: PlaceKind) -> Str {
  :groceries => "Groceries"
  :pharmacy  => "Pharmacy"
  :post      => "Mail and parcels"
  :hardware  => "Hardware"
  :library   => "Library"
  :bank      => "Bank"
  :cleaner   => "Cleaner"
  :shop      => "Shop"
  :other     => "Somewhere else"
}

// One of the look's six hues.
table hue(kind: PlaceKind) -> Int {
  :groceries         => 3
  :pharmacy          => 6
  :post or :bank     => 1
  :hardware or :shop => 4
  :library or :other => 2
  :cleaner           => 5
}

pub view PlaceIcon(kind: PlaceKind) {
  <span class="badge hue-{hue(kind)} place-icon"><Symbol kind={kind}/></span>
}

pub view PlaceBadge(name: Str, kind: PlaceKind) {
  <span class="badge hue-{hue(kind)}"><Symbol kind={kind}/>{name}</span>
}

view Symbol(kind: PlaceKind) {
  match kind {
    :groceries => <Icon name={icons.shopping_basket}/>
    :pharmacy => <Icon name={icons.pill}/>
    :post => <Icon name={icons.mail}/>
    :hardware => <Icon name={icons.hammer}/>
    :library => <Icon name={icons.book_open}/>
    :bank => <Icon name={icons.landmark}/>
    :cleaner => <Icon name={icons.shirt}/>
    :shop => <Icon name={icons.store}/>
    :other => <Icon name={icons.map_pin}/>
  }
}
