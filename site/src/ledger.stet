// What outlasts a day. It's saved by itself, so that a damaged day can't take it along.
must not panic

import json { Json }
import ./day { Day, Takings }
import ./queue { DayNumber }

// `best` is the best takings of any finished day.
pub type Ledger { pub readonly day_reached: DayNumber = 1, pub readonly best: Takings? = none }

pub Ledger is Json

pub fn Ledger.new() -> Ledger { Ledger {} }

// Reads what was saved, leaving out a value that breaks a rule.
pub fn ledger_from(text: Str) -> Ledger? {
  saved = json.parse(text) catch _ { return none }
  Ledger {
    day_reached: DayNumber.of(saved.at("day_reached").as_int() else 1) else 1,
    best: if saved.at("best").as_int() is some(best) { Takings.of(best) } else { none },
  }
}

pub fn Ledger.record(edit self, day: Day) {
  claim @best
    == if day.is_closed() { some(max(day.takings(), old @best else 0)) } else { old @best }

  if day.is_closed() {
    (@day_reached, @best) = (day.on_offer(), max(day.takings(), @best else 0))
  }
}
