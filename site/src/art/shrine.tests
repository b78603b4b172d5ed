import ../display { Pull }
import ../helpers { hazards }
import ../props { Kind }
import ../venues { Venue, all_venues }
import ./glass { Piece }
import ./inspect {
  count_panes, has_pane_unlike, includes, overlaps, pieces_near, tint_at, words_in,
}
import ./shapes { between, bounds }

const perfect = Outfit { wool_rows: 0, patches: 6 }

// Six of a halo's rays are in its plain tint.
fn halos(outfits: [Outfit], has_dresser_fallen: Bool = false) -> Int {
  count_panes(shrine(Panel { shop: :rung, outfits, has_dresser_fallen }), tints.halo) / 6
}

fn wearing(accidents: [Kind]) -> Outfit { Outfit { ..perfect, accidents } }

test "each of the fallen has a halo, and nobody else does" {
  expect halos([perfect, wearing([:bunting, :chandelier, :beehive])]) == 0
  expect halos([wearing([each(Kind.partner, :trousers, :ladder, :cake, :tuba, :goose, :cat)])]) == 1
  headless = Outfit { ..perfect, has_head: false }
  expect halos([headless, headless, wearing([:partner])], has_dresser_fallen: true) == 4
}

test "the altar has the title, and a flame for each candle that was earned" {
  glass = altar(Panel { shop: :rung, outfits: [wearing([:ladder])] })
  expect words_in(glass)
    == ["The Bearing of the Ladder", "A true pull", "Fully in silk", "Nothing else caught"]
  expect count_panes(glass, tints.daffodil) == 2
}

// A halo counts if at least half of its twelve rays have nothing in front of their tips.
fn halos_in_view(glass: Glass) -> Int {
  rays = glass.pieces.filter(piece => piece.tint.hue == tints.halo.hue)
  rays.chunks(12).list().count(halo => halo.count(ray => is_tip_in_view(ray, glass)) >= 6)
}

// A ray's first four corners are on the rim.
fn is_tip_in_view(ray: Piece, glass: Glass) -> Bool {
  pieces_near(glass, between(ray.outline[0], ray.outline[3], 0.5), 0).last() == ray
}

test "a mannequin that caught everything in its shop shows some of each thing" {
  all = hazards(all_venues[each(0..all_venues.size)])
  accidents = if each(true, false) { all.reversed() } else { all }
  for kind in accidents {
    others = accidents.filter(other => other != kind)
    expect has_pane_unlike(saint(wearing(accidents), 0), saint(wearing(others), 0), off_center: 0)
  }
}

test "each of the fallen has a halo in view on the most crowded panel, whoever caught what" {
  set_time_limit(120s)
  venue = all_venues[each(0..all_venues.size)]
  size = venue.open().mannequins.size
  var outfits = List.filled(size, Outfit { ..perfect, has_head: false })
  for kind in hazards(venue) { outfits[each(0..size)].accidents.push(kind) }
  fallen = 1 + size + hazards(venue).count(kind => kind is not :bunting | :chandelier | :beehive)
  seen = halos_in_view(shrine(Panel { shop: venue.host(), outfits, has_dresser_fallen: true }))
  expect seen == fallen
}

test "each mannequin on a panel wears its own outfit" {
  outfits = [
    Outfit { wool_rows: 2, patches: 6 },
    Outfit { wool_rows: 5, patches: 1 },
    Outfit { wool_rows: 0, patches: 3, has_head: false },
  ]
  glass = tableau(Panel { shop: :oompah, outfits })
  for index, x in [-182.0, 0.0, 182.0] {
    expect includes(glass, dummy.dummy(outfits[index], Posture { colorway: index }).at((x, 0)))
    has_second_patch = tint_at(glass, (x + 40, -92))?.hue == tints.spring(2 * index + 1).hue
    expect has_second_patch == (outfits[index].patches > 1)
  }
}

// The words that have nothing painted over their middle.
fn words_in_view(glass: Glass) -> List<Text> {
  glass.pieces.filter_map(piece => {
    :lettering(words, _) = piece.finish else return none
    (low, high) = bounds(piece.outline)
    if pieces_near(glass, between(low, high, 0.5), 12).last() == piece { some(words) } else { none }
  })
}

test "like failures can be told apart, since each picture names its shop and any day" {
  venue = all_venues[each(0..all_venues.size)]
  expect words_in_view(shrine(Panel {
    ..Panel.of(venue, venue.open()),
    outfits: [wearing([:partner])],
  })).has(venue.name())
}

// Whether all of `part` is in a picture, with nothing painted over it.
fn is_in_full_view(part: Glass, glass: Glass) -> Bool {
  last = glass.pieces.find(part.pieces[part.pieces.size - 1]) else return false
  in_front = glass.pieces[last + 1..]
  includes(glass, part) and not overlaps(part.pieces, in_front)
}

test "a mannequin that has the cat and the chandelier shows all of both" {
  accidents = each([Kind.cat, :chandelier], [Kind.chandelier, :cat])
  glass = saint(wearing(accidents), 0)
  for kind in accidents {
    expect is_in_full_view(tangles.enshrined(kind, accidents), glass)
  }
}

// Day 8 is the only window that has both.
test "the cat and its halo are in view on Day 8, whoever caught what" {
  var outfits = List.filled(3, perfect)
  wearer = each(0..3)
  outfits[wearer].accidents.push(:cat)
  for kind in [Kind.chandelier, :trousers, :partner] { outfits[each(0..3)].accidents.push(kind) }
  cat = tangles.enshrined(:cat, []).at((182 * F64(wearer - 1), 0))
  expect is_in_full_view(cat, tableau(Panel { shop: :emporium, day: :eighth, outfits }))
}

// Reads a figure out of a picture by its tints, wherever it has been put.
fn find_figure(figure: Glass, glass: Glass) -> List<Piece> {
  (wanted, all) = (figure.pieces.map(piece => piece.tint), glass.pieces.map(piece => piece.tint))
  for at in 0..=all.size - wanted.size {
    if all[at..at + wanted.size] == wanted { return glass.pieces[at..at + wanted.size] }
  }

  panic("the figure isn't in the picture")
}

fn expect_manager_clear_of_partner(panel: Panel) {
  glass = shrine(panel)
  partner = find_figure(people.person(:partner, people.praying), glass)
  manager = find_figure(people.manager(at_rest, false), glass)
  expect not overlaps(partner, manager)

  // Nor does the partner touch anything that's painted later, such as the arch.
  last = glass.pieces.find(partner[partner.size - 1]) else panic("no partner")
  expect not overlaps(partner, glass.pieces[last + 1..])
}

test "the fallen manager lies clear of the partner, on a panel of any width" {
  var outfits = List.filled(each(1..=4), perfect)
  outfits[0].accidents.push(:trousers)
  expect_manager_clear_of_partner(Panel { shop: :pomfret, outfits })
}

test "late pulls on Day 8 catch the trousers, the cat and the chandelier, and nobody is hidden" {
  var display = Venue.day(:eighth).open()
  display.play([
    Pull { press: 144, release: 282 },
    Pull { press: 714, release: 846 },
    Pull { press: 1254, release: 1386 },
  ])
  panel = Panel.of(:day(:eighth), display)
  expect display.is_finished() and panel.outfits[1].accidents == [:trousers, :cat, :chandelier]
  expect is_in_full_view(tangles.enshrined(:cat, []), tableau(panel))
  expect_manager_clear_of_partner(panel)
}

// Whether each tuft that's in view between `left` and `right` is grass, on a panel's whole picture.
fn turf(glass: Glass, left: F64, right: F64) -> List<Bool> {
  var found = List<Bool>(), x = left
  while x <= right {
    piece = pieces_near(glass, (x, 622), 0).last() else panic("there's no ground")

    // Tufts run down behind the altar, and the fallen who lie on them don't.
    if bounds(piece.outline).1.1 > 690 { found.push(piece.tint.hue == tints.emerald.hue) }
    x += 10
  }

  expect not found.is_empty()
  found
}

test "in Goosey's Bridal the dress stands on grass and the sweater in snow, whichever side it's on" {
  (pulls, is_dress_on_left) = each(
    ([Pull { press: 300, release: 330 }, Pull { press: 750, release: 918 }], false),
    ([Pull { press: 54, release: 186 }, Pull { press: 536, release: 566 }], true),
  )
  var display = Venue.shop(:bridal).open()
  display.play(pulls)
  panel = Panel.of(:shop(:bridal), display)
  expect panel.outfits.map(outfit => outfit.patches)
    == if is_dress_on_left { [6, 0] } else { [0, 6] }
  expect panel.account().ends_with("The silk melted 50% of the snow.")
  glass = shrine(panel)
  expect turf(glass, 270, 600).all(is_grass => is_grass == is_dress_on_left)
  expect turf(glass, 680, 1010).all(is_grass => is_grass != is_dress_on_left)
}

type Patches = Int where 0 <= it <= 6
type Dresses = List<Patches> where 1 <= it.size <= 4

test "the ground round each mannequin is grass by its own share of the patches" (dresses: Dresses) {
  set_time_limit(120s)
  glass =
    shrine(Panel { shop: :rung, outfits: dresses.map(patches => Outfit { ..perfect, patches }) })
  stands = glass.pieces.filter(piece => piece.tint == tints.wood.darker(10))
  expect stands.size == dresses.size

  // A lone mannequin has all the ground, and one in a row has what's nearer to it than to the next.
  reach = if dresses.size == 1 { 320.0 } else { 90.0 }
  for index, patches in dresses {
    (low, high) = bounds(stands[index].outline)
    x = (low.0 + high.0) / 2
    tufts = turf(glass, x - reach, x + reach)
    grass = 6 * F64(tufts.count(is_grass => is_grass)) / F64(tufts.size)
    expect (grass - F64(patches)).abs() <= 1.5
    if patches is 0 | 6 {
      expect turf(glass, low.0, high.0).all(is_grass => is_grass == (patches == 6))
    }
  }
}
