// Finds a tale by its id.
import time { Date }
import ./chapters { chapters }
import ./mirage
import ./tale { Tale, TaleId }

pub fn find(id: TaleId) -> Tale? {
  claim if result is some(tale) { tale.id == id }

  match id {
    :chapter(_) => chapters.first_where(tale => tale.id == id)
    :mirage(date) => mirage.for_date(date)
    :made(_) => none  // Only the player's own shelf has these.
  }
}

pub fn after(id: TaleId) -> Tale? {
  match id {
    :chapter(number) => find(:chapter(number + 1))
    :mirage(_) | :made(_) => none
  }
}

// The Mirages that are offered beside today's, newest first. A date can be later than today's if
// the player has changed time zone.
pub fn other_mirages(today: Date, open: TaleId, unfinished: [TaleId]) -> List<Date> {
  claim every date: Date {
    result.has(date) == (date != today and (open == :mirage(date) or unfinished.has(:mirage(date))))
  }

  claim every i in 1..result.size { result[i - 1].day_number() >= result[i].day_number() }

  ids = unfinished.filter(id => id != open) + [open]
  ids
    .filter_map(id => if id is :mirage(date) and date != today { date } else { none })
    .sorted_by(date => -date.day_number())
}
