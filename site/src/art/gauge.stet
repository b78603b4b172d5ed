// The arch over each mannequin, whose needle shows how far it's wound. It stands on the origin.
import ../display { snap_margin }
import ../mannequin { Mannequin, Stand }
import ./glass { Glass }
import ./shapes { Spot, disc, mix, polar, progress, wedge }
import ./tints { Tint }

const center: Spot = (0, -282)
const inner = 70.0
const outer = 91.0
const pane_degrees = 15

// Where on the arch the wool starts and runs out, where the head comes off, and where it ends.
const start = 180.0
const wool_gone = 270.0
const head_off = 330.0
const end = 360.0

fn heading(stand: Stand, degrees: Int) -> F64 {
  if degrees <= stand.wool { return mix(start, wool_gone, progress(degrees, stand.wool)) }
  if degrees > stand.limit {
    return mix(head_off, end, progress(degrees - stand.limit, snap_margin))
  }

  mix(wool_gone, head_off, progress(degrees - stand.wool, stand.limit - stand.wool))
}

fn zone_tint(at: F64) -> Tint {
  if at < wool_gone { tints.wool } else if at < head_off { tints.shoot } else { tints.ruby }
}

// The panes stay lit as far as it was wound, while the needle goes back with the spring.
pub fn gauge(mannequin: Mannequin) -> Glass {
  var glass = Glass()
  furthest = heading(mannequin.stand, mannequin.spring.wound)
  for degrees in 0..180 by pane_degrees {
    (from, to) = (start + F64(degrees), start + F64(degrees + pane_degrees))
    lit = zone_tint(from)
    glass.pane(wedge(center, inner, outer, from, to), lit.darker(lit.lightness * 0.45))
    if furthest > from {
      glass.pane(wedge(center, inner, outer, from, min(to, furthest)), lit)
    }
  }

  now = heading(mannequin.stand, mannequin.spring.angle())
  needle = [
    polar(center, outer - 3, now),
    polar(center, inner - 13, now - 9),
    polar(center, inner - 13, now + 9),
  ]
  glass.pane(needle, tints.gold)
  glass.pane(disc(polar(center, inner - 13, now), 7), tints.gold.lighter(14))
  glass
}
