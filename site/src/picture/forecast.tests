import ../rules/chapters { chapters }
import ../rules/grid { Wind }
import ../rules/journey { Journey }

fn sums_on_the_last_wind(wind: Wind) -> List<Text> {
  day = Journey(chapters[11].crossing).forecast(wind) else panic("no such wind")
  day.merges().map(square => "{sum_at(day, square)}={day.dusk.sand.size_at(square)}").sorted()
}

expect sums_on_the_last_wind(:east) == ["1+3=4"]
expect sums_on_the_last_wind(:north) == ["1+2+3=6", "2+3=5"]
