// The eight windows of the street, in the order that they're played.
import json { Json }
import ./display { Display }
import ./mannequin { Chance, Stand }
import ./props { Kind, Lap, Prop, usual_lap }

pub table Shop | sign: Str              | advice: Str {
  thimble      | "Thimble & Daughters"  | "Hold to unravel the sweater. Let go when only the silk is in reach."
  jubilee      | "The Jubilee Stores"   | "Someone is testing the bunting. Let go while it's up."
  rung         | "Rung & Rung"          | "The silk comes from the right here, and a ladder from the left."
  pomfret      | "Pomfret's Outfitters" | "The manager is inspecting. The silk will come round again."
  twins        | "Castor & Pollux"      | "One mannequin snags the next and spins it. Pull once for both."
  bridal       | "Goosey's Bridal"      | "Two pulls, a short remnant, a cake and a goose."
  oompah       | "Oompah & Sons"        | "Three in a row. Send the spin along just behind your partner."
  emporium     | "The Grand Emporium"   | "Four in a row, under the good chandelier. Everyone has come to watch."
}

Shop is Json

pub fn Shop.next(self) -> Shop? { Shop.all.get(Int(self) + 1) }

pub fn Shop.open(self) -> Display { Display(@stands(), @props()) }

// A chance takes too many plays to find in a frame, or in a build. So they're written out here, and
// two_greens.tests plays every pull and lists any tick that's wrong.
fn Shop.stands(self) -> List<Stand> {
  match self {
    :thimble => [
      Stand { x: 640, wool: 1080, limit: 1520, chance: Chance { from: 265, until: 345 } },
    ]
    :jubilee => [
      Stand { x: 640, wool: 1440, limit: 1800, chance: Chance { from: 291, until: 345 } },
    ]
    :rung => [Stand { x: 600, wool: 1080, limit: 1380, chance: Chance { from: 306, until: 360 } }]
    :pomfret => [
      Stand {
        x: 660,
        wool: 1800,
        limit: 2060,
        chance: Chance { from: 813, until: 894, lap: 1080 },
      },
    ]
    :twins => row([545, 735], Chance { from: 231, until: 307 })
    :bridal => [
      Stand { x: 400, wool: 1080, limit: 1340, chance: Chance { from: 173, until: 219 } },
      Stand { x: 880, wool: 1440, limit: 1700, chance: Chance { from: 358, until: 404 } },
    ]
    :oompah => row([450, 640, 830], Chance { from: 203, until: 271 })
    :emporium => row([375, 565, 755, 945], Chance { from: 202, until: 242 })
  }
}

// A few degrees are lost at each snag, so those further down a row have a little less wool.
pub fn row(places: [Int], chance: Chance, wool: Int = 1440, limit: Int = 1760) -> List<Stand> {
  [Stand { x: places[0], wool, limit, chance }]
    + places[1..].map(x => Stand { x, wool: wool - 40, limit })
}

fn Shop.props(self) -> List<Prop> {
  match self {
    :thimble => carried(:silk, :right)
    :jubilee => carried(:silk, :right)
      + [Prop { kind: :bunting, route: :hoisted(640), lap: 270, head_start: 150 }]
    :rung => carried(:silk, :left) + [crossing(:ladder, :right, head_start: 15)]
    :pomfret => carried(:silk, :right) + [crossing(:trousers, :left, lap: 1080, head_start: 180)]
    :twins => carried(:silk, :right)
    :bridal => carried(:remnant, :right) + [
      crossing(:cake, :right, head_start: 390),
      crossing(:goose, :left, lap: 270, head_start: 40),
    ]
    :oompah => carried(:silk, :right) + [crossing(:tuba, :left, head_start: 185)]
    :emporium => carried(:silk, :right) + [
      crossing(:trousers, :right, head_start: 320),
      crossing(:goose, :right, head_start: 95),
      Prop { kind: :chandelier, route: :swinging(310), lap: 270, head_start: 215 },
    ]
  }
}

pub type Heading = left | right

// A crossing starts and ends out of sight. `ahead` shifts it along, for props that go together.
pub fn crossing(
  kind: Kind,
  heading: Heading,
  lap: Lap = usual_lap,
  head_start: Int = 0,
  ahead: Int = 0,
) -> Prop {
  route: props.Route = match heading {
    :right => :crossing(-60 + ahead, 1340 + ahead)
    :left => :crossing(1340 - ahead, -60 - ahead)
  }

  Prop { kind, route, lap, head_start }
}

// The gap between the partner and the silk that streams out behind.
pub const silk_gap = 44

pub fn carried(
  silk: Kind,
  heading: Heading,
  lap: Lap = usual_lap,
  head_start: Int = 0,
) -> List<Prop> {
  [
    crossing(
      silk,
      heading,
      lap: lap,
      head_start: head_start,
      ahead: 120 - silk_gap - Int(silk.half_width),
    ),
    crossing(:partner, heading, lap: lap, head_start: head_start, ahead: 120),
  ]
}
