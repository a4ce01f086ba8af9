// Removing one of the player's own crossings, with its journey and its record.
import widgets/dialog
import ../rules/made { Made }
import ./open_crossing
import ./saved
import ./shelf

pub fn ask_to_remove(made: Made) {
  (id, question) = (made.id(), "Remove “{made.title}”?")
  detail = "Its journey and its stars will go with it."
  if not await dialog.confirm(question, detail, accept: "Remove", is_destructive: true) { return }
  saved.forget(id)
  shelf.remove(id)
  if id == open_crossing.tale.id { open_crossing.load_first_chapter() }
}
