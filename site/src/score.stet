// How each noise is played, as a handful of plain tones.
import ./art/shapes { scatter }
import ./noises { Noise }
import ./props { Kind }

// A bell dies away from the start, and an organ swells first.
pub type Voice = bell | pluck | reed | organ

// Pitches are in hertz and times are in seconds. `bend` multiplies the pitch over the tone's
// length.
pub data Tone { voice: Voice, pitch: F64, length: F64, volume: F64, bend: F64, delay: F64 }

fn tone(
  voice: Voice,
  pitch: F64,
  length: F64,
  volume: F64 = 0.14,
  bend: F64 = 1,
  delay: F64 = 0,
) -> Tone {
  Tone { voice, pitch, length, volume, bend, delay }
}

// Counts semitones up from middle C.
fn note(semitones: F64) -> F64 { 261.63 * (semitones / 12).exp2() }

const pentatonic = [12.0, 14.0, 16.0, 19.0, 21.0, 24.0]

pub fn tones(noise: Noise) -> List<Tone> {
  match noise {
    :ratchet(angle) => [tone(:pluck, 170 + F64(angle) / 4, 0.05, bend: 0.6)]
    :wool_gone => [tone(:bell, note(19), 0.6)]
    :twang => [
      tone(:pluck, 90, 0.5, volume: 0.25, bend: 3.2),
      tone(:reed, 96, 0.4, volume: 0.05, bend: 3),
    ]
    :patch(number) => [tone(:bell, note(pentatonic[number]), 1.1)]
    :caught(kind) => catching(kind)
    :pop => [
      tone(:bell, 200, 0.1, volume: 0.4, bend: 4),
      tone(:organ, 1500, 1, volume: 0.04, bend: 0.4),
    ]
    :china => clatter(30, 2200, :bell, 0.9) + thump(0)
    :thud => thump(0.12)
    :hallelujah => amen([-19, -7, 5, 9, 12], [-12, 0, 4, 7, 12, 16])
    :lament => amen([-22, -10, 2, 5, 9], [-27, -15, 0, 4, 9])
  }
}

fn catching(kind: Kind) -> List<Tone> {
  match kind {
    :silk | :remnant => [tone(:bell, 500, 0.25, volume: 0.08, bend: 3)]
    :thread => [tone(:pluck, note(7), 0.25)]
    :partner => [tone(:reed, 330, 0.2, bend: 2.2), tone(:organ, 720, 0.8, bend: 0.45, delay: 0.15)]
    :bunting => clatter(14, 260, :pluck, 0.5)
    :ladder => clatter(12, 130, :pluck, 0.9) + thump(1)
    :trousers =>
      clatter(24, 50, :reed, 0.35) + [tone(:organ, 900, 0.6, bend: 0.25, delay: 0.45)] + thump(1)
    :cake => clatter(8, 70, :reed, 0.15) + thump(0) + thump(1)
    :goose => [0.0, 0.22, 0.5].map(delay => tone(:reed, 390, 0.24, bend: 1.25, delay: delay))
    :tuba => [
      tone(:reed, note(-17), 0.4, volume: 0.3),
      tone(:reed, note(-24), 1.4, volume: 0.3, bend: 0.7, delay: 0.3),
    ]
    :chandelier => clatter(36, 3000, :bell, 1.5) + thump(0.3)
    // A yowl, and then each balloon bursts.
    :cat => [tone(:reed, 520, 0.25, bend: 1.8), tone(:organ, 940, 0.7, bend: 0.5, delay: 0.15)]
      + [0.5, 0.7, 1.0].map(delay => tone(:pluck, 900, 0.05, volume: 0.4, bend: 0.2, delay: delay))
    // Pitches this close beat against each other, which makes the buzz.
    :beehive => thump(0) + List.filled_by(8, bee => {
      tone(:reed, 200 + 7 * F64(bee), 0.9, volume: 0.07, bend: 1.3, delay: 0.12 * F64(bee))
    })
  }
}

// A scattering of unrelated pitches, which thins out over `length`.
fn clatter(count: Size, lowest: F64, voice: Voice, length: F64) -> List<Tone> {
  List.filled_by(count, index => {
    delay = length * (F64(index) / F64(count)).powi(2)
    tone(
      voice,
      lowest * (1 + 1.8 * scatter(index)),
      0.08 + 0.2 * scatter(index + 50),
      volume: 0.08,
      delay: delay,
    )
  })
}

fn thump(delay: F64) -> List<Tone> {
  [tone(:pluck, 130, 0.3, volume: 0.45, bend: 0.3, delay: delay)]
}

fn amen(first: [F64], second: [F64]) -> List<Tone> {
  first.map(pitch => tone(:organ, note(pitch), 1.3, volume: 0.06))
    + second.map(pitch => tone(:organ, note(pitch), 2.8, volume: 0.06, delay: 0.9))
}
