// A player's own crossing. Whether it comes from the workshop, a link or storage, it comes by
// `Made.new`.
import unicode
import ./code
import ./crossing { Crossing }
import ./limits { Fault }
import ./solver { can_arrive }
import ./tale { Tale, TaleId }

pub type Made { pub readonly title: Text, pub readonly crossing: Crossing, pub readonly par: Size }
  claim limits.are_kept(@title, @crossing)
  claim is_par(@crossing, @par)

pub spec fn is_par(crossing: Crossing, par: Int) -> Bool {
  can_arrive(crossing, crossing.outset(), par)
    and not can_arrive(crossing, crossing.outset(), par - 1)
}

pub type Unfit = breaks(List<Fault>) | impassable

pub fn Made.new(title: Str, crossing: Crossing) -> Made {
  claim if succeeds {
    result.title == unicode.trim(title) and identical(result.crossing, crossing)
  }

  claim succeeds
    == (limits.are_kept(unicode.trim(title), crossing)
      and can_arrive(crossing, crossing.outset(), crossing.bag.total()))

  trimmed = unicode.trim(title)
  faults = limits.faults(trimmed, crossing)
  if not faults.is_empty() { fail Unfit.breaks(faults) }
  way = solver.shortest_way(crossing, crossing.outset()) else fail Unfit.impassable
  Made { title: trimmed, crossing, par: way.size }
}

pub fn Made.id(self) -> TaleId { :made(code.write(@crossing)) }

pub fn Made.tale(self) -> Tale {
  claim result.id == @id() and result.title == @title and identical(result.crossing, @crossing)
  claim limits.are_kept(result.title, result.crossing) and is_par(result.crossing, result.par)

  Tale {
    id: @id(),
    title: @title,
    story: "No old map shows this road. Somebody drew it in the sand with a stick.",
    lesson: "It can be crossed, and its stars are its own.",
    par: @par,
    crossing: @crossing,
  }
}
