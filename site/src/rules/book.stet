// Finds a tale by its id.
import ./chapters { chapters }
import ./tale { Tale, TaleId }

pub fn find(id: TaleId) -> Tale? { chapters.first_where(tale => tale.id == id) }

pub fn after(id: TaleId) -> Tale? {
  match id {
    :chapter(number) => find(:chapter(number + 1))
  }
}
