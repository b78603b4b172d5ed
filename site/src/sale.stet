// The sixteen windows of the Spring Sale, in the order that they're played.
import json { Json }
import ./display { Display }
import ./layout { carried, crossing, row }
import ./mannequin { Chance, Stand }
import ./props { Prop }
import ./shops { Shop }

pub table Day | sign: Str                      | hint: Str {
  first       | "Prices Are Up in the Air"     | "The cat has got into the balloons. Let go after it drifts by, before the bunting drops."
  second      | "A Hive of Bargains"           | "The honey is very fresh. Let go behind your partner, once the hive has swung by."
  third       | "Everything Must Come Down"    | "A ladder has been sent for the cat. Let them both go by."
  fourth      | "Trousers Half Off"            | "The manager is looking into the bees. Let go after the hive, and then after him."
  fifth       | "Three for the Price of Twins" | "A pair and a spare. Let go behind your partner, and then behind the cat."
  sixth       | "Honeymoon Offers"             | "The bees have come for the cake. The second sweater is thin, and its turn comes quickly."
  seventh     | "The Big Blowout"              | "A solo, then a duet. The duet waits for the bunting to rise."
  eighth      | "Breakages Must Be Paid For"   | "Three pulls, and a cat near the good chandelier. For the first, let the manager pass."
  ninth       | "Through Thick and Thin"       | "One thin sweater, one enormous, and only a remnant. Start the second in good time."
  tenth       | "Buy Two, Get Two"             | "Two pairs. For once the cake is chasing the goose, and the second pair waits for both."
  eleventh    | "Steep Reductions"             | "The ladder has come about the chandelier. Each sweater is thicker than the last."
  twelfth     | "Complaints to the Manager"    | "The goose would like a word with the manager. Let go as soon as they've both gone by."
  thirteenth  | "Hurry While Stocks Last"      | "Your partner has had coffee, and so has the cat. Be wound up before the silk arrives."
  fourteenth  | "Strictly No Returns"          | "The cake is being returned, and so is the cat. One remnant has to do for three."
  fifteenth   | "The Clearance Waltz"          | "Oom, pah, pah: one long pull and two short, with bees. Don't dawdle between them."
  sixteenth   | "Positively the Last Day"      | "Three pulls for four frocks. The manager is locking up, with the goose still inside."
}

Day is Json

pub fn Day.number(self) -> Int { Int(self) + 1 }

// The shops take their turns in order, twice over.
pub fn Day.host(self) -> Shop { Shop.all[Int(self) % Shop.all.size] }

pub fn Day.next(self) -> Day? { Day.all.get(Int(self) + 1) }

pub fn Day.open(self) -> Display { Display(@stands(), @props()) }

fn Day.stands(self) -> List<Stand> {
  match self {
    :first => row([640], Chance { from: 286, until: 337 }, wool: 1080, limit: 1380)
    :second => row([620], Chance { from: 283, until: 329 }, wool: 1440, limit: 1740)
    :third => row([545, 735], Chance { from: 323, until: 368 }, wool: 1440, limit: 1740)
    :fourth => row([420], Chance { from: 248, until: 294 }, wool: 1080, limit: 1340)
      + row([860], Chance { from: 80, until: 125 }, wool: 1440, limit: 1700)
    :fifth => row([390, 580], Chance { from: 326, until: 370 }, wool: 1440, limit: 1740)
      + row([900], Chance { from: 535, until: 581 }, wool: 1080, limit: 1340)
    :sixth => row([430], Chance { from: 286, until: 327, lap: 360 }, wool: 1440, limit: 1700)
      + row([790], Chance { from: 202, until: 242, lap: 360 }, wool: 720, limit: 980)
    :seventh => row([400], Chance { from: 293, until: 333 }, wool: 1080, limit: 1340)
      + row([750, 940], Chance { from: 466, until: 508 }, wool: 1440, limit: 1740)
    :eighth => row([375], Chance { from: 258, until: 302 }, wool: 1080, limit: 1340)
      + row([675], Chance { from: 122, until: 162 }, wool: 1080, limit: 1340)
      + row([975], Chance { from: 6, until: 48 }, wool: 1080, limit: 1340)
    :ninth => row([420], Chance { from: 265, until: 302 }, wool: 720, limit: 980)
      + row([860], Chance { from: 96, until: 132 }, wool: 1800, limit: 2060)
    :tenth => row([350, 540], Chance { from: 269, until: 310 }, wool: 1080, limit: 1380)
      + row([830, 1020], Chance { from: 468, until: 507 }, wool: 1080, limit: 1380)
    :eleventh => row([375], Chance { from: 269, until: 311, lap: 360 }, wool: 720, limit: 980)
      + row([675], Chance { from: 357, until: 396, lap: 360 }, wool: 1080, limit: 1340)
      + row([975], Chance { from: 63, until: 104, lap: 360 }, wool: 1440, limit: 1700)
    :twelfth => row([350, 540, 730], Chance { from: 307, until: 344 }, wool: 1440, limit: 1740)
      + row([1020], Chance { from: 48, until: 88 }, wool: 1080, limit: 1340)
    :thirteenth => row([450], Chance { from: 26, until: 57, lap: 270 }, wool: 1080, limit: 1340)
      + row([830], Chance { from: 225, until: 254, lap: 270 }, wool: 1080, limit: 1340)
    :fourteenth => row([400], Chance { from: 303, until: 334 }, wool: 1440, limit: 1700)
      + row([750, 940], Chance { from: 453, until: 483 }, wool: 1080, limit: 1380)
    :fifteenth => row([375], Chance { from: 340, until: 374, lap: 360 }, wool: 1440, limit: 1700)
      + row([675], Chance { from: 267, until: 297, lap: 360 }, wool: 720, limit: 980)
      + row([975], Chance { from: 171, until: 199, lap: 360 }, wool: 720, limit: 980)
    :sixteenth => row([345], Chance { from: 276, until: 309 }, wool: 1080, limit: 1340)
      + row([590], Chance { from: 395, until: 426 }, wool: 1440, limit: 1700)
      + row([835, 1025], Chance { from: 500, until: 525 }, wool: 1080, limit: 1380)
  }
}

// A panel has room to lay out one porter or the manager, so no day has two of them.
fn Day.props(self) -> List<Prop> {
  match self {
    :first => carried(:silk, :right) + [
      crossing(:cat, :left, head_start: 30),
      Prop { kind: :bunting, route: :hoisted(640), lap: 270, head_start: 260 },
    ]
    :second => carried(:silk, :left, head_start: 10) + [
      Prop { kind: :beehive, route: :swinging(780), lap: 270, head_start: 250 },
      crossing(:goose, :right, head_start: 370),
    ]
    :third => carried(:silk, :right, head_start: 470)
      + [crossing(:cat, :left, head_start: 210), crossing(:ladder, :left, head_start: 50)]
    :fourth => carried(:silk, :left, head_start: 135) + [
      crossing(:trousers, :right, head_start: 320),
      Prop { kind: :beehive, route: :swinging(580), lap: 270, head_start: 15 },
    ]
    :fifth => carried(:silk, :right, head_start: 385)
      + [crossing(:goose, :right, head_start: 240), crossing(:cat, :left, head_start: 220)]
    :sixth => carried(:silk, :left, lap: 360, head_start: 305) + [
      crossing(:cake, :right, lap: 360, head_start: 70),
      Prop { kind: :beehive, route: :swinging(760), lap: 360, head_start: 190 },
    ]
    :seventh => carried(:silk, :right, head_start: 420) + [
      crossing(:tuba, :left, head_start: 460),
      Prop { kind: :bunting, route: :hoisted(750), lap: 270, head_start: 245 },
    ]
    :eighth => carried(:silk, :left, head_start: 130) + [
      Prop { kind: :chandelier, route: :swinging(820), lap: 270, head_start: 180 },
      crossing(:trousers, :right, head_start: 495),
      crossing(:cat, :left, head_start: 500),
    ]
    :ninth => carried(:remnant, :left, head_start: 85) + [
      crossing(:ladder, :right, head_start: 325),
      Prop { kind: :bunting, route: :hoisted(860), lap: 270, head_start: 170 },
    ]
    :tenth => carried(:silk, :right, head_start: 440) + [
      crossing(:cake, :left, head_start: 315),
      crossing(:goose, :left, head_start: 370),
      Prop { kind: :bunting, route: :hoisted(830), lap: 270, head_start: 90 },
    ]
    :eleventh => carried(:silk, :right, lap: 360, head_start: 200) + [
      crossing(:ladder, :right, lap: 360, head_start: 60),
      Prop { kind: :chandelier, route: :swinging(460), lap: 360, head_start: 165 },
    ]
    :twelfth => carried(:silk, :right, head_start: 405)
      + [crossing(:trousers, :left, head_start: 165), crossing(:goose, :left, head_start: 120)]
    :thirteenth => carried(:silk, :left, lap: 270, head_start: 145) + [
      crossing(:cat, :right, lap: 270, head_start: 240),
      Prop { kind: :bunting, route: :hoisted(450), lap: 270, head_start: 145 },
    ]
    :fourteenth => carried(:remnant, :right, head_start: 410)
      + [crossing(:cake, :right, head_start: 110), crossing(:cat, :left, head_start: 445)]
    :fifteenth => carried(:silk, :left, lap: 360, head_start: 280) + [
      crossing(:tuba, :right, lap: 360, head_start: 5),
      Prop { kind: :beehive, route: :swinging(560), lap: 360, head_start: 5 },
      Prop { kind: :bunting, route: :hoisted(675), lap: 360, head_start: 320 },
    ]
    :sixteenth => carried(:silk, :right, head_start: 435) + [
      Prop { kind: :chandelier, route: :swinging(420), lap: 270, head_start: 5 },
      crossing(:trousers, :left, head_start: 280),
      crossing(:goose, :left, head_start: 505),
    ]
  }
}
