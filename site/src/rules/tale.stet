// A crossing with its name, its story and the score to aim for.
import json { Json }
import time { Date }
import ./crossing { Crossing }

// Chapters are numbered from 1.
pub type TaleId = chapter(Int) | mirage(Date)
pub TaleId is Json

pub fn TaleId.key(self) -> Text {
  match self {
    :chapter(number) => "chapter {number}"
    :mirage(date) => "mirage {date}"
  }
}

pub data Tale {
  id: TaleId,
  title: Text,
  story: Text,
  lesson: Text,
  par: Size,  // The fewest winds that reach the town.
  crossing: Crossing,
}

pub fn Tale.stars_for(self, winds: Size) -> Int {
  if winds <= @par { 3 } else if winds == @par + 1 { 2 } else { 1 }
}
