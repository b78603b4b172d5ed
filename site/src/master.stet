// How the master dresser plays each window. It's the evidence that each can be dressed perfectly,
// and it's what "Show me" plays.
import ./display { Pull }
import ./shops { Shop }

pub fn pulls_for(shop: Shop) -> List<Pull> {
  match shop {
    :thimble => [Pull { press: 150, release: 300 }]
    :jubilee => [Pull { press: 135, release: 305 }]
    :rung => [Pull { press: 195, release: 331 }]
    :pomfret => [Pull { press: 650, release: 852 }]
    :twins => [Pull { press: 90, release: 262 }]
    :bridal => [Pull { press: 52, release: 186 }, Pull { press: 748, release: 918 }]
    :oompah => [Pull { press: 60, release: 232 }]
    :emporium => [Pull { press: 48, release: 218 }]
  }
}

fn is_perfect_with(shop: Shop, pulls: [Pull]) -> Bool {
  var played = shop.open()
  played.play(pulls)
  played.is_perfect()
}

// The compiler plays every window to work this out.
const spoiled_windows = Shop.all.count(shop => not is_perfect_with(shop, pulls_for(shop)))

claim spoiled_windows == 0
