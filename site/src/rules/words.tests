import ./bag { Bag }
import ./chart
import ./grid { Wind }
import ./journey { Journey }

// The road runs up the third column, and its first camp has a well at the w. Gives the prediction
// and the report for the last of the winds.
fn said(
  winds: [Wind],
  skins: Size = 3,
  bag: Bag = Bag { north: 2, east: 2, south: 2, west: 2 },
) -> List<Text> {
  dunes = """
    . . . . . . . .
    . . . . . . . .
    . . . . 3 . . .
    . . 3 . . . . .
    . . . w 3 3 . .
    . . . . . . . .
    . . . . . . . .
    """
  var journey = Journey(chart.read(2, "nn/e nn", dunes, bag, skins))
  for wind in winds { expect journey.release(wind) is not none }
  day = journey.days[winds.size - 1]
  [prediction(journey.crossing, day), report(journey.crossing, day)]
}

test "a well is called buried or open as it is after the wind, whether or not the caravan walks" {
  expect said([:west]) == [
    "The way will be clear. The well will be buried.",
    "The wind blew west. The caravan walked on, but found the well buried.",
  ]
  expect said([:west, :west]) == [
    "Sand will block the way. The well will be buried.",
    "The wind blew west. The caravan was held up by sand, beside a buried well.",
  ]
  expect said([:north, :north])
    == ["The way to the town will be clear.", "The wind blew north. The caravan reached the town."]
  expect said([:north, :south]) == [
    "Sand will block the way. The well will be open.",
    "The wind blew south. The caravan was held up by sand, but refilled at the well.",
  ]
}

test "a prediction warns of a day that would lose the journey" {
  expect said([:west], skins: 1)[0].ends_with("buried. The water will run out!")
  last_wind = Bag { north: 1, east: 0, south: 0, west: 0 }
  expect said([:north], bag: last_wind)[0].ends_with("open. The bag will be empty!")
}
