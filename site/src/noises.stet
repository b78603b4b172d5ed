// What there is to hear between one frame and the next.
import ./display { Display }
import ./mannequin { Mannequin, head_flight_ticks }
import ./outfit { Outfit }
import ./props { Kind }
import ./session { Session }

pub type Noise =
  | ratchet(angle: Int)
  | wool_gone
  | twang
  | patch(number: Int)
  | caught(Kind)
  | pop
  | china
  | thud
  | hallelujah
  | lament

const ratchet_degrees = 90

pub fn between(before: Session, after: Session) -> List<Noise> {
  match after.stage {
    :dressing | :waiting | :demonstrating => in_window(before.display, after.display)
    :skipping => []
    :setting(_) | :on_panel(_) if before.is_frozen() => []
    :setting(_) | :on_panel(_) => [if after.panel().is_perfect() { :hallelujah } else { :lament }]
  }
}

fn in_window(before: Display, after: Display) -> List<Noise> {
  // The picture is holding still for a catch, or the window has started again.
  if after.tick <= before.tick { return [] }

  var heard = after.fresh_catches().map(caught => Noise.caught(caught.prop.kind))
  if after.has_dresser_fallen and not before.has_dresser_fallen { heard.push(:thud) }
  for index, mannequin in after.mannequins {
    heard.append(from_mannequin(before.mannequins[index], mannequin))
    launch = mannequin.beheaded_at() else continue
    if before.tick < launch { heard.push(:pop) }
    if before.tick < launch + head_flight_ticks <= after.tick { heard.push(:china) }
  }

  heard
}

fn from_mannequin(before: Mannequin, after: Mannequin) -> List<Noise> {
  var heard = List<Noise>()
  angle = after.spring.angle()
  if angle / ratchet_degrees != before.spring.angle() / ratchet_degrees {
    heard.push(:ratchet(angle))
  }

  if before.spring.wound < after.stand.wool <= after.spring.wound { heard.push(:wool_gone) }
  if after.released_at != before.released_at { heard.push(:twang) }
  for number in Outfit.worn_by(before).patches..Outfit.worn_by(after).patches {
    heard.push(:patch(number))
  }

  heard
}
