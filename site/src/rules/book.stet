// Finds a tale by its id.
import ./chapters { chapters }
import ./mirage
import ./tale { Tale, TaleId }

pub fn find(id: TaleId) -> Tale? {
  claim if result is some(tale) { tale.id == id }

  match id {
    :chapter(_) => chapters.first_where(tale => tale.id == id)
    :mirage(date) => mirage.for_date(date)
  }
}

pub fn after(id: TaleId) -> Tale? {
  match id {
    :chapter(number) => find(:chapter(number + 1))
    :mirage(_) => none
  }
}
