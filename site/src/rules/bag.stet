import json { Json }
import ./grid { Wind }

// How many of each wind the guide still carries.
pub data Bag { north: Size, east: Size, south: Size, west: Size }
pub Bag is Json

pub fn Bag.count(self, wind: Wind) -> Size {
  match wind {
    :north => @north
    :east => @east
    :south => @south
    :west => @west
  }
}

pub fn Bag.has(self, wind: Wind) -> Bool { @count(wind) > 0 }
pub fn Bag.total(self) -> Int { @north + @east + @south + @west }

pub fn Bag.with_count(self, wind: Wind, count: Size) -> Bag {
  claim every other: Wind {
    result.count(other) == if other == wind { count } else { @count(other) }
  }

  match wind {
    :north => Bag { ..self, north: count }
    :east => Bag { ..self, east: count }
    :south => Bag { ..self, south: count }
    :west => Bag { ..self, west: count }
  }
}

pub fn Bag.without(self, wind: Wind) -> Bag {
  proved require @has(wind)
  claim result.total() == @total() - 1
  claim every other: Wind {
    result.count(other) == @count(other) - (if other == wind { 1 } else { 0 })
  }

  match wind {
    :north => Bag { ..self, north: @north - 1 }
    :east => Bag { ..self, east: @east - 1 }
    :south => Bag { ..self, south: @south - 1 }
    :west => Bag { ..self, west: @west - 1 }
  }
}
