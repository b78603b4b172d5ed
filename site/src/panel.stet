// What the cathedral remembers of a finished window, and what it calls it.
import json { Json }
import ./display { Display }
import ./outfit { Outfit, dress_patches, sleeve_rows }
import ./props { Kind }
import ./sale { Day }
import ./shops { Shop }
import ./venues { Venue }

// A panel from the Sale has its `day`, and then `shop` is that day's host.
pub data Panel {
  shop: Shop,
  day: Day? = none,
  outfits: List<Outfit>,
  has_dresser_fallen: Bool = false,
} where outfits.size >= 1

Panel is Json

// A panel has a candle for each of these, which is lit if the window earned it.
pub table Virtue | label: Str {
  temperance     | "A true pull"
  abundance      | "Fully in silk"
  mercy          | "Nothing else caught"
}

pub fn Panel.venue(self) -> Venue {
  if @day is some(day) { :day(day) } else { :shop(@shop) }
}

pub fn Panel.of(venue: Venue, display: Display) -> Panel {
  // Nothing that happened in the window is left off its panel.
  claim result.venue() == venue and result.has_dresser_fallen == display.has_dresser_fallen
  claim result.shop == venue.host() and result.outfits.size == display.mannequins.size
  claim every index, mannequin in display.mannequins {
    result.outfits[index] == Outfit.worn_by(mannequin)
  }

  Panel {
    shop: venue.host(),
    day: if venue is :day(day) { some(day) } else { none },
    outfits: display.outfits(),
    has_dresser_fallen: display.has_dresser_fallen,
  }
}

// This leaves out whatever neither the picture nor the words show, so it's the same for any two
// panels that look and read alike.
pub fn Panel.as_shown(self) -> Panel {
  // Sharing a panel changes no candle.
  claim result.venue() == @venue() and result.is_perfect() == @is_perfect()
  claim every virtue: Virtue { result.has(virtue) == @has(virtue) }

  // A day's panel is shown with that day's host, even if its save names another shop.
  Panel { ..self, shop: @venue().host(), outfits: @outfits.map(outfit => outfit.as_shown()) }
}

pub fn Panel.has(self, virtue: Virtue) -> Bool {
  // Any one mannequin can put a candle out, and only by the fault that it stands for.
  claim result == not any outfit in @outfits {
    match virtue {
      :temperance => outfit.wool_rows > 0 or not outfit.has_head
      :abundance => outfit.patches < 6
      :mercy => outfit.accidents.size > 0
    }
  }

  match virtue {
    :temperance => @outfits.all(outfit => outfit.is_well_pulled())
    :abundance => @outfits.all(outfit => outfit.is_dressed())
    :mercy => @outfits.all(outfit => outfit.accidents.is_empty())
  }
}

pub fn Panel.candles(self) -> Int {
  // Only a perfect window has all three, and only a complete ruin has none.
  claim 0 <= result <= 3 and (result == 3) == @is_perfect()
  claim (result > 0) == any virtue: Virtue { @has(virtue) }

  Virtue.all.count(virtue => @has(virtue))
}

pub fn Panel.is_perfect(self) -> Bool {
  claim result == every outfit in @outfits {
    outfit.wool_rows == 0
      and outfit.has_head
      and outfit.patches == 6
      and outfit.accidents.is_empty()
  }

  @has(:temperance) and @has(:abundance) and @has(:mercy)
}

pub fn Panel.accidents(self) -> List<Kind> {
  claim every kind: Kind {
    result.has(kind) == @outfits.any(outfit => outfit.accidents.has(kind))
  }

  @outfits.flat_map(outfit => outfit.accidents)
}

fn Panel.lost_heads(self) -> Int { @outfits.count(outfit => not outfit.has_head) }

pub fn Panel.percent_thawed(self) -> Int {
  100 * @outfits.sum(outfit => outfit.patches) / (@outfits.size * dress_patches)
}

// A panel is named for the gravest thing that happened.
pub fn Panel.title(self) -> Text {
  if @is_perfect() {
    return if @day is some(day) { sale_triumph(day) } else { triumph(@shop) }
  }

  accidents = @accidents()
  if accidents.size + min(@lost_heads(), 1) >= 3 { return "The Last Judgment" }
  if @lost_heads() > 1 { return "The Ascension of the {@lost_heads()} Heads" }
  if @lost_heads() == 1 { return "The Ascension of the Head" }
  if accidents.max_by(kind => kind.gravity()) is some(kind) { return passion(kind) }
  wool_rows = @outfits.map(outfit => outfit.wool_rows).max() else 0
  if wool_rows > sleeve_rows { return "The Persistence of Winter" }
  if wool_rows > 0 { return "Our Lady of the Woolly Sleeves" }
  if @outfits.any(outfit => outfit.patches == 0) {
    "The Expulsion from Knitwear"
  } else {
    "The Parable of the Short Measure"
  }
}

table triumph(shop: Shop) -> Str {
  :thimble  => "The Annunciation of Spring"
  :jubilee  => "The Sparing of the Bunting"
  :rung     => "The Passing of the Ladder"
  :pomfret  => "The Deliverance of the Trousers"
  :twins    => "The Miracle of the Two Frocks"
  :bridal   => "The Wedding Without Incident"
  :oompah   => "The Adoration of the Three Frocks"
  :emporium => "The Triumph of Spring"
}

table sale_triumph(day: Day) -> Str {
  :first      => "The Passing Over of the Cat"
  :second     => "The Land of Silk and Honey"
  :third      => "Jacob's Ladder, Declined"
  :fourth     => "The Preservation of the Manager"
  :fifth      => "The Multiplication of the Frocks"
  :sixth      => "The Honeymoon Without a Sting"
  :seventh    => "The Silence of the Tuba"
  :eighth     => "The Three Wise Purchases"
  :ninth      => "The Salvation of the Remnant"
  :tenth      => "They Went In Two by Two"
  :eleventh   => "The Ascent of the Three Sweaters"
  :twelfth    => "The Patience of the Manager"
  :thirteenth => "The Quick and the Dressed"
  :fourteenth => "The Return of the Prodigal Cake"
  :fifteenth  => "The Music of the Spheres"
  :sixteenth  => "The Life of the Sale to Come"
}

table passion(accident: Kind) -> Str {
  :partner                     => "The Martyrdom of the Partner"
  :bunting                     => "The Descent of the Bunting"
  :ladder                      => "The Bearing of the Ladder"
  :trousers                    => "The Disrobing of the Manager"
  :cake                        => "The Last Dessert"
  :goose                       => "The Visitation of the Goose"
  :tuba                        => "The Sounding of the Last Tuba"
  :chandelier                  => "The Fall of the Good Chandelier"
  :cat                         => "The Assumption of the Cat"
  :beehive                     => "The Plague of Bees"
  // No window makes an accident of these, but a damaged save that lists one still needs a title.
  :silk or :remnant or :thread => "The Fall of the Good Chandelier"
}

// What happened, in plain words.
pub fn Panel.account(self) -> Text {
  if @is_perfect() { return "Perfectly dressed, and all the snow has melted." }
  var sentences = List<Text>()
  if @has_dresser_fallen { sentences.push("The thread snapped.") }
  if @lost_heads() > 0 {
    sentences.push("Too much pull: {@lost_heads().with_noun("head", "heads")} went next door.")
  }

  if @outfits.any(outfit => outfit.wool_rows > 0) {
    sentences.push("Too little pull: there's wool left.")
  }

  accidents = @accidents().map(kind => "{kind.label}")
  if not accidents.is_empty() { sentences.push("You wound on {accidents.join(" and ")}.") }
  match @percent_thawed() {
    0 => sentences.push("No silk went on.")
    100 => sentences.push("Still, the snow has melted.")
    else => sentences.push("The silk melted {@percent_thawed()}% of the snow.")
  }

  sentences.join(" ")
}
