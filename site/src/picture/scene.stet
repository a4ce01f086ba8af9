// Where the dunes and the caravan are in the picture at one instant.
import ../rules/crossing { Crossing, Position }
import ../rules/sand { DuneSize }
import ./caravan { Member, Walker }
import ./layout { Point, center }

pub data Dune { at: Point, size: DuneSize }
pub data Scene { dunes: List<Dune>, walkers: List<Walker>, stages_done: Size }

pub fn at_rest(crossing: Crossing, position: Position) -> Scene {
  camp = center(crossing.camp_after(position.stages_done))
  Scene {
    dunes: position.sand.dunes.map((square, size) => Dune { at: center(square), size }),
    walkers: Member.all.map(member => Walker { member, at: camp + member.spot() }),
    stages_done: position.stages_done,
  }
}

// This is 1 under the middle of a dune, and falls to 0 at its foot.
pub fn Scene.cover_at(self, at: Point) -> F64 {
  nearest = @dunes.map(dune => (dune.at - at).length()).min() else return 0.0
  max(0.0, 1.0 - nearest / 50.0)
}
