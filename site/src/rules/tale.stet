// A crossing with its name, its story and the score to aim for.
import json { Json }
import time { Date }
import ./code { Code }
import ./crossing { Crossing }

// Chapters are numbered from 1. A player's own crossing is known by its code, and not its title.
pub type TaleId = chapter(Int) | mirage(Date) | made(Code)
pub TaleId is Json

pub fn TaleId.key(self) -> Text {
  match self {
    :chapter(number) => "chapter {number}"
    :mirage(date) => "mirage {date}"
    :made(word) => "made {word}"
  }
}

// Players' records are saved under these, so their spelling can't change.
expect TaleId.chapter(12).key() == "chapter 12"
expect TaleId.mirage(Date { year: 2027, month: 1, day: 8 }).key() == "mirage 2027-01-08"

// No two crossings share a record.
pub proof fn keys_differ(a: TaleId, b: TaleId) {
  require a != b
  claim a.key() != b.key()
}

pub data Tale {
  id: TaleId,
  title: Text,
  story: Text,
  lesson: Text,
  par: Size,  // The fewest winds that reach the town.
  crossing: Crossing,
}

pub fn stars_for(winds: Size, par: Size) -> Int {
  claim 1 <= result <= 3
  claim (result == 3) == (winds <= par)
  claim (result == 1) == (winds >= par + 2)

  if winds <= par { 3 } else if winds == par + 1 { 2 } else { 1 }
}
