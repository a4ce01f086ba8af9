// What the workshop says of a draft.
import ./crossing { Crossing }
import ./draft { Draft }
import ./limits { Fault }
import ./made { is_par }
import ./scout
import ./solver { can_arrive, never_overflows }

pub type Verdict = breaks(List<Fault>) | pending | impassable | crossable(par: Size, ways: Size)

// What a search found. It names its crossing, since the draft may have changed meanwhile.
pub data Finding { crossing: Crossing, verdict: Verdict }

pub fn search(crossing: Crossing) -> Finding {
  spec outset = crossing.outset()
  claim identical(result.crossing, crossing)
  claim match result.verdict {
    :impassable => not can_arrive(crossing, outset, crossing.bag.total())
    :crossable(par, ways) => is_par(crossing, par)
      and if never_overflows(crossing, outset, par) { ways == solver.ways(crossing, outset, par) }
    else => false
  }

  way = solver.shortest_way(crossing, crossing.outset())
    else return Finding { crossing, verdict: :impassable }

  ways = scout.count_ways(crossing, crossing.outset(), way.size)
  Finding { crossing, verdict: :crossable(way.size, ways) }
}

pub fn on(draft: Draft, latest: Finding?) -> Verdict {
  claim if not draft.faults().is_empty() { result == :breaks(draft.faults()) }

  // An earlier draft's verdict is never given.
  claim if draft.faults().is_empty() {
    result
      == if latest is some(it) and draft.crossing() == it.crossing { it.verdict } else { :pending }
  }

  faults = draft.faults()
  if not faults.is_empty() { return :breaks(faults) }
  finding = latest else return :pending
  if draft.crossing() == finding.crossing { finding.verdict } else { :pending }
}

pub fn Verdict.sentences(self) -> List<Text> {
  match self {
    :breaks(faults) => faults.map(fault => fault.spoken())
    :pending => ["The hoopoe is looking for a way…"]
    :impassable => ["It can't be crossed."]
    :crossable(par, ways) => ["Par {par}, in {ways.with_noun("way", "ways")}."]
  }
}
