test "a damaged record leaves the others as they were" (scores: List<(TaleId, Size)>, junk: Text) {
  records = Records { fewest_winds: Map.of(scores, ((tale, winds)) => (tale.key(), winds)) }
  damaged = json.encode(records).replace(":\{", ":\{\"chapter\":?{junk},")
  for (tale, _) in scores {
    expect Records.read(damaged)?.best(tale) == records.best(tale)
  }
}

test "no saved text can name a crossing by a code that would confuse the records" {
  expect json.try_decode<TaleId>(`{"made":","}`) is none
  expect json.try_decode<TaleId>(`{"made":"Wz-_3"}`) == TaleId.made("Wz-_3")
}

test "a text that was cut short gives no score that wasn't made" {
  text = `{"fewest_winds":{"chapter 1":3,"chapter 12":11}}`
  for length in 0..text.size {
    records = Records.read(text.first_bytes(length)) else Records {}
    expect records.best(:chapter(1)) == if length > 30 { 3 } else { none }
    expect records.best(:chapter(12)) == if length > 46 { 11 } else { none }
  }
}
