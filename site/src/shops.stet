// The eight windows of the street, in the order that they're played.
import json { Json }
import ./display { Display }
import ./layout { carried, crossing, row }
import ./mannequin { Chance, Stand }
import ./props { Prop }

pub table Shop | sign: Str              | hint: Str {
  thimble      | "Thimble & Daughters"  | "Hold to unravel the sweater. Let go when only the silk is in reach."
  jubilee      | "The Jubilee Stores"   | "Someone is testing the bunting. Let go while it's up."
  rung         | "Rung & Rung"          | "The silk comes from the right here, and a ladder from the left."
  pomfret      | "Pomfret's Outfitters" | "The manager is inspecting. The silk will come round again."
  twins        | "Castor & Pollux"      | "One mannequin snags the next and spins it. Pull once for both."
  bridal       | "Goosey's Bridal"      | "Two pulls, a short remnant, a cake and a goose."
  oompah       | "Oompah & Sons"        | "Three in a row. Send the spin along just behind your partner."
  emporium     | "The Grand Emporium"   | "Four in a row, under the good chandelier. Everyone has come to watch."
}

Shop is Json

pub fn Shop.next(self) -> Shop? { Shop.all.get(Int(self) + 1) }

pub fn Shop.open(self) -> Display { Display(@stands(), @props()) }

fn Shop.stands(self) -> List<Stand> {
  match self {
    :thimble => row([640], Chance { from: 265, until: 345 }, wool: 1080, limit: 1520)
    :jubilee => row([640], Chance { from: 291, until: 345 }, wool: 1440, limit: 1800)
    :rung => row([600], Chance { from: 306, until: 360 }, wool: 1080, limit: 1380)
    :pomfret => row([660], Chance { from: 813, until: 894, lap: 1080 }, wool: 1800, limit: 2060)
    :twins => row([545, 735], Chance { from: 231, until: 307 }, wool: 1440, limit: 1760)
    :bridal => row([400], Chance { from: 173, until: 219 }, wool: 1080, limit: 1340)
      + row([880], Chance { from: 358, until: 404 }, wool: 1440, limit: 1700)
    :oompah => row([450, 640, 830], Chance { from: 203, until: 271 }, wool: 1440, limit: 1760)
    :emporium =>
      row([375, 565, 755, 945], Chance { from: 202, until: 242 }, wool: 1440, limit: 1760)
  }
}

fn Shop.props(self) -> List<Prop> {
  match self {
    :thimble => carried(:silk, :right)
    :jubilee => carried(:silk, :right)
      + [Prop { kind: :bunting, route: :hoisted(640), lap: 270, head_start: 150 }]
    :rung => carried(:silk, :left) + [crossing(:ladder, :right, head_start: 15)]
    :pomfret => carried(:silk, :right) + [crossing(:trousers, :left, lap: 1080, head_start: 180)]
    :twins => carried(:silk, :right)
    :bridal => carried(:remnant, :right) + [
      crossing(:cake, :right, head_start: 390),
      crossing(:goose, :left, lap: 270, head_start: 40),
    ]
    :oompah => carried(:silk, :right) + [crossing(:tuba, :left, head_start: 185)]
    :emporium => carried(:silk, :right) + [
      crossing(:trousers, :right, head_start: 320),
      crossing(:goose, :right, head_start: 95),
      Prop { kind: :chandelier, route: :swinging(310), lap: 270, head_start: 215 },
    ]
  }
}
