// The parts from which every window is laid out, for a shop or for a day.
import ./mannequin { Chance, Stand }
import ./props { Kind, Lap, Prop, usual_lap }

// The mannequins that one pull spins. A few degrees are lost at each snag, so those further down a
// row have a little less wool.
//
// A chance takes too many plays to find in a frame, or in a build. So each window writes its own
// out, and two_greens.tests plays every pull and lists any tick that's wrong.
pub fn row(places: [Int], chance: Chance, wool: Int, limit: Int) -> List<Stand> {
  [Stand { x: places[0], wool, limit, chance }]
    + places[1..].map(x => Stand { x, wool: wool - 40, limit })
}

pub type Heading = left | right

// A crossing starts and ends out of sight. `ahead` shifts it along, for props that go together.
pub fn crossing(
  kind: Kind,
  heading: Heading,
  lap: Lap = usual_lap,
  head_start: Int = 0,
  ahead: Int = 0,
) -> Prop {
  route: props.Route = match heading {
    :right => :crossing(-60 + ahead, 1340 + ahead)
    :left => :crossing(1340 - ahead, -60 - ahead)
  }

  Prop { kind, route, lap, head_start }
}

// The gap between the partner and the silk that streams out behind.
const silk_gap = 44

// The silk, and the partner who carries it.
pub fn carried(
  silk: Kind,
  heading: Heading,
  lap: Lap = usual_lap,
  head_start: Int = 0,
) -> List<Prop> {
  [
    crossing(
      silk,
      heading,
      lap: lap,
      head_start: head_start,
      ahead: 120 - silk_gap - Int(silk.half_width),
    ),
    crossing(:partner, heading, lap: lap, head_start: head_start, ahead: 120),
  ]
}
