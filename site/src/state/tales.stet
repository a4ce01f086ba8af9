// Finds any tale by its id, whether it's in the book or on the player's shelf.
import ../rules/book
import ../rules/code
import ../rules/limits
import ../rules/made { is_par }
import ../rules/tale { Tale, TaleId }
import ./shelf

pub fn find(id: TaleId) -> Tale? {
  claim if result is some(found) { found.id == id }

  // Whatever has been saved, one of the player's own is the crossing that its id names, keeps the
  // limits, and can be crossed in its par and in no fewer.
  claim if id is :made(word) and result is some(found) {
    code.write(found.crossing) == word
      and limits.are_kept(found.title, found.crossing)
      and is_par(found.crossing, found.par)
  }

  if id is :made(_) { shelf.find(id)?.tale() } else { book.find(id) }
}
