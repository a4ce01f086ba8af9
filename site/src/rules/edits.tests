test "the first of thousands of edits can be undone" {
  var edits = Edits(Draft {})
  for i in 0..5000 { edits.note(Draft { skins: 1 + i % 2 }, false) }
  for _ in 1..5000 { expect edits.take_back() is not none }
  expect edits.take_back() == Draft {} and not edits.can_undo()
}
