// What a mannequin is wearing, which follows from how it was spun and what it caught.
import json { Json }
import ./mannequin { Mannequin }
import ./props { Kind }
import ./spring { full_turn }

// A sweater unravels from the hem up, and its last two rows are the sleeves.
pub const sweater_rows = 8
pub const sleeve_rows = 2

// A dress is wound on from the hem up, too.
pub const dress_patches = 6

pub data Outfit { wool_rows: Int, patches: Int, has_head: Bool = true, accidents: List<Kind> = [] }
  where 0 <= wool_rows <= sweater_rows and 0 <= patches <= dress_patches

Outfit is Json

pub fn Outfit.worn_by(mannequin: Mannequin) -> Outfit {
  // Too little pull always leaves some wool, and too much always costs the head.
  claim (result.wool_rows > 0) == (mannequin.spring.wound < mannequin.stand.wool)
  claim if mannequin.spring.is_released() {
    result.has_head == (mannequin.spring.wound <= mannequin.stand.limit)
  } else {
    result.has_head
  }

  // It never wears silk that it didn't catch.
  claim if result.patches > 0 { mannequin.catches.any(caught => caught.prop.kind.is_silk()) }

  // It wears just the accidents that it caught, in the order that it caught them.
  spec caught_kinds = mannequin.catches.map(caught => caught.prop.kind)
  claim result.accidents == caught_kinds.filter(kind => kind.is_accident())

  // The dress is whole just when the silk has been wound on for a turn less than the wool took.
  claim if mannequin.catches.first_where(caught => caught.prop.kind.is_silk()) is some(silk) {
    (result.patches == 6) == (silk.angle - mannequin.spring.angle() >= mannequin.stand.wool - 360)
  }

  // Any silk that's been wound on shows, and part of a dress is within a patch of its true share.
  claim if mannequin.catches.first_where(caught => caught.prop.kind.is_silk()) is some(silk) {
    (wound_on, whole) = (silk.angle - mannequin.spring.angle(), mannequin.stand.wool - 360)
    (result.patches > 0) == (wound_on > 0)
      and (not (0 < wound_on < whole) or -whole < result.patches * whole - 6 * wound_on < whole)
  }

  wool = mannequin.stand.wool
  Outfit {
    wool_rows: sweater_rows - min(sweater_rows, mannequin.spring.wound * sweater_rows / wool),
    patches: patches_on(mannequin),
    has_head: mannequin.has_head(),
    accidents: mannequin.catches.map(caught => caught.prop.kind).filter(kind => kind.is_accident()),
  }
}

// A dress takes a turn less than the sweater did, since the hand may need a turn to find the silk.
fn patches_on(mannequin: Mannequin) -> Int {
  silk = mannequin.first_silk() else return 0
  wound_on = silk.angle - mannequin.spring.angle()
  if wound_on <= 0 { return 0 }
  (wound_on * dress_patches / (mannequin.stand.wool - full_turn)).clamp(1, dress_patches)
}

// Both sleeves are drawn whole until the last row has gone.
pub fn Outfit.as_shown(self) -> Outfit {
  if 0 < @wool_rows < sleeve_rows { Outfit { ..self, wool_rows: sleeve_rows } } else { self }
}

pub fn Outfit.is_well_pulled(self) -> Bool { @wool_rows == 0 and @has_head }

pub fn Outfit.is_dressed(self) -> Bool { @patches == dress_patches }

pub fn Outfit.is_perfect(self) -> Bool {
  @is_well_pulled() and @is_dressed() and @accidents.is_empty()
}
