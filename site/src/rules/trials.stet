// What's remembered of the drafts that have been tried. It goes by the crossing's code, as a
// journey does, so a trial never passes to a draft that has become another crossing. That
// no two crossings share a code is `code.codes_differ`.
import ./code { Code }
import ./crossing { Crossing }
import ./grid { Wind }
import ./journey { Journey }

pub type Trials { unfinished: Map<Code, List<Wind>>, arrivals: Map<Code, Journey> }
  claim every word, best in @arrivals {
    best.fate() == :arrived and code.write(best.crossing) == word
  }

pub fn Trials.new() -> Trials { Trials { unfinished: Map(), arrivals: Map() } }

pub fn Trials.winds_on(self, crossing: Crossing) -> List<Wind> {
  @unfinished.get(code.write(crossing)) else []
}

fn Trials.fewest_winds(self, crossing: Crossing) -> Size? {
  @arrivals.get(code.write(crossing))?.days.size
}

pub fn Trials.note(edit self, journey: Journey) {
  spec used = journey.days.size
  spec before = (old self).fewest_winds(journey.crossing)
  claim @winds_on(journey.crossing) == journey.winds_to_resume()
  claim @fewest_winds(journey.crossing)
    == if journey.fate() == :arrived { min(used, before else used) } else { before }

  // Trying one draft neither costs another its trial or its arrival, nor gives it one.
  claim every other: Crossing {
    code.write(other) == code.write(journey.crossing)
      or (@winds_on(other) == (old self).winds_on(other)
        and @fewest_winds(other) == (old self).fewest_winds(other))
  }

  word = code.write(journey.crossing)
  @unfinished[word] = journey.winds_to_resume()
  if journey.fate() != :arrived { return }
  if @arrivals.get(word) is some(best) and best.days.size <= journey.days.size { return }
  @arrivals[word] = journey
}

// It's handed over once, so that a record that has been removed can't come back from here.
pub fn Trials.take_best(edit self, crossing: Crossing) -> Journey? {
  claim result?.days.size == (old self).fewest_winds(crossing) and @fewest_winds(crossing) is none

  // Nobody gets stars for a trial that didn't arrive, or that crossed some other desert.
  claim if result is some(best) {
    best.fate() == :arrived and code.write(best.crossing) == code.write(crossing)
  }

  @arrivals.swap_remove(code.write(crossing))
}
