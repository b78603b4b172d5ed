import ../props { Kind }
import ./inspect { count_panes, words_in }

const perfect = Outfit { wool_rows: 0, patches: 6 }

// Six of a halo's rays are in its plain tint.
fn halos(outfits: [Outfit], has_dresser_fallen: Bool = false) -> Int {
  count_panes(shrine(Panel { shop: :rung, outfits, has_dresser_fallen }), tints.halo) / 6
}

fn wearing(accidents: [Kind]) -> Outfit { Outfit { ..perfect, accidents } }

test "each of the fallen has a halo, and nobody else does" {
  expect halos([perfect, wearing([:bunting, :chandelier])]) == 0
  expect halos([wearing([each(Kind.partner, :trousers, :ladder, :cake, :tuba, :goose)])]) == 1
  headless = Outfit { ..perfect, has_head: false }
  expect halos([headless, headless, wearing([:partner])], has_dresser_fallen: true) == 4
}

test "the altar has the title, and a flame for each candle that was earned" {
  glass = altar(Panel { shop: :rung, outfits: [wearing([:ladder])] })
  expect words_in(glass)
    == ["The Bearing of the Ladder", "A true pull", "Fully in silk", "Nothing else caught"]
  expect count_panes(glass, tints.daffodil) == 2
}
