import ./chapters { chapters }

fn follow_advice(edit journey: Journey) {
  while advise(journey) is some(:blow(wind, _)) { expect journey.release(wind) is not none }
}

test "following the hoopoe from the start makes par" {
  for tale in chapters {
    var journey = Journey(tale.crossing)
    follow_advice(edit journey)
    expect journey.fate() == :arrived and journey.days.size == tale.par
  }
}

test "after any winds, the hoopoe leads to the town, and undoes no more than it must" (
  winds: [Wind; 4],
) {
  var journey = Journey(chapters[6].crossing)
  var past = List<Journey>()
  for wind in winds {
    if journey.allows(wind) { past.push(journey) }
    _ = journey.release(wind)
  }

  if advise(journey) is some(:go_back(days)) {
    for _ in 0..days {
      expect advise(journey) is some(:go_back(_))
      journey = past.pop() else panic("it went back before the start")
    }
  }

  follow_advice(edit journey)
  expect journey.fate() == :arrived
}
