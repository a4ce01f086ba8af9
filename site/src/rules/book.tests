fn march(day: Int) -> Date { Date { year: 2027, month: 3, day } }

test "each other Mirage is offered once, newest first, even one that's later than today's" {
  unfinished = [3, 9, 5, 1].map(day => TaleId.mirage(march(day))) + [TaleId.chapter(2)]
  expect other_mirages(march(5), :mirage(march(3)), unfinished) == [9, 3, 1].map(march)
  expect other_mirages(march(5), :mirage(march(4)), unfinished) == [9, 4, 3, 1].map(march)
  expect other_mirages(march(5), :mirage(march(5)), []) == []
}
