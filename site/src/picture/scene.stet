// Where the dunes and the caravan are in the picture at one instant.
import math { pi }
import ../rules/crossing { Crossing, Position }
import ../rules/grid { Wind }
import ../rules/sand { Drift, DuneSize, Sand }
import ./caravan { Member, Walker }
import ./layout { Point, center, travel_lines }
import ./playback { Playback, ease }

pub data Dune { at: Point, size: DuneSize }
pub data Scene { dunes: List<Dune>, walkers: List<Walker>, stages_done: Size }

pub fn at_rest(crossing: Crossing, position: Position) -> Scene {
  stages_done = position.stages_done
  Scene { dunes: settled(position.sand), walkers: encamped(crossing, stages_done), stages_done }
}

pub fn during(crossing: Crossing, playback: Playback) -> Scene {
  day = playback.day
  if playback.walking() == 1.0 { return at_rest(crossing, day.dusk) }

  dawn = at_rest(crossing, day.dawn)
  if playback.blowing() < 1.0 {
    drifts = day.dawn.sand.drifts(day.wind).sorted_by(drift => drift.size)
    dunes = drifts.flat_map(drift => drifting(drift, day.wind, ease(playback.blowing())))
    return Scene { ..dawn, dunes }
  }

  if not day.has_walked() { return at_rest(crossing, day.dusk) }
  route = crossing.route_from(day.dawn.stages_done).map(center)
  walkers = Member.all.map(member => walking(member, route, playback.walking()))
  Scene { ..dawn, dunes: settled(day.dusk.sand), walkers }
}

pub fn settled(sand: Sand) -> List<Dune> {
  sand.dunes.map((square, size) => Dune { at: center(square), size })
}

fn drifting(drift: Drift, wind: Wind, progress: F64) -> List<Dune> {
  travel_lines(drift, wind)
    .map(((from, to)) => Dune { at: from.mix(to, progress), size: drift.size })
}

fn encamped(crossing: Crossing, stages_done: Size) -> List<Walker> {
  camp = center(crossing.camp_after(stages_done))
  Member.all.map(member => Walker { member, at: camp + member.spot() })
}

// The members set out one after another, and leave their spots in camp for the middle of the road.
fn walking(member: Member, route: [Point], progress: F64) -> Walker {
  delay = 0.12 * F64(Int(Member.guide) - Int(member))
  own = ((progress - delay) / 0.64).clamp(0.0, 1.0)
  squares = own * F64(route.size - 1)
  leg = squares.floor().to_int_clamped(0, route.size - 2)
  (from, to) = (route[leg], route[leg + 1])
  Walker {
    member,
    at: from.mix(to, squares - F64(leg)) + member.spot() * (2.0 * own - 1.0).powi(4),
    stride: (own * 10.0 * pi).sin(),
    faces_west: to.x < from.x and 0.0 < own < 1.0,
  }
}

// This is 1 under the middle of a dune, and falls to 0 at its foot.
pub fn Scene.cover_at(self, at: Point) -> F64 {
  nearest = @dunes.map(dune => (dune.at - at).length()).min() else return 0.0
  max(0.0, 1.0 - nearest / 50.0)
}
