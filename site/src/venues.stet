// Every window that can be dressed: a shop of the street, or a day of the Spring Sale.
import ./display { Display }
import ./sale { Day }
import ./shops { Shop }

pub type Venue = shop(Shop) | day(Day)

pub const all_venues: List<Venue> =
  Shop.all.map(shop => Venue.shop(shop)) + Day.all.map(day => Venue.day(day))

pub fn Venue.open(self) -> Display {
  match self {
    :shop(shop) => shop.open()
    :day(day) => day.open()
  }
}

pub fn Venue.host(self) -> Shop {
  match self {
    :shop(shop) => shop
    :day(day) => day.host()
  }
}

pub fn Venue.name(self) -> Text {
  match self {
    :shop(shop) => shop.sign
    :day(day) => "Day {day.number()}, {day.host().sign}"
  }
}

pub fn Venue.sign(self) -> Text {
  if self is :day(day) { "{@name()}: {day.sign}" } else { @name() }
}

pub fn Venue.hint(self) -> Text {
  match self {
    :shop(shop) => shop.hint
    :day(day) => day.hint
  }
}

pub fn Venue.leads_to_cathedral(self) -> Bool { self is :shop(:emporium) | :day(:sixteenth) }
