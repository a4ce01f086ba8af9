// What's remembered of the drafts that have been tried. It goes by the crossing's code, as a
// journey does, so a trial never passes to a draft that has become another crossing.
import ./code { Code }
import ./crossing { Crossing }
import ./grid { Wind }
import ./journey { Journey }

pub type Trials { unfinished: Map<Code, List<Wind>> }

pub fn Trials.new() -> Trials { Trials { unfinished: Map() } }

pub fn Trials.winds_on(self, crossing: Crossing) -> List<Wind> {
  @unfinished.get(code.write(crossing)) else []
}

pub fn Trials.note(edit self, journey: Journey) {
  claim @winds_on(journey.crossing) == journey.winds_to_resume()

  @unfinished[code.write(journey.crossing)] = journey.winds_to_resume()
}
