// Sets of days that needn't be next to each other.
import bitset { BitSet }
import bytes { Bytes }
import json { Json }
import ./period { Period }

// A campaign can have 300 of these, each with a year of days, so a day takes only a bit.
pub type Days { within: Period, offsets: BitSet }

pub Days is Bytes
pub Days is Json

// Returns the days of a period that pass a test.
pub fn Days.among(period: Period, is_chosen: fn(Int) -> Bool) -> Days {
  claim every day: Int { result.has(day) == (period.has(day) and is_chosen(day)) }

  var offsets = BitSet()
  for offset in 0..period.day_count() {
    invariant every day in period.first..=period.last {
      offsets.has(day - period.first) == (day < period.first + offset and is_chosen(day))
    }

    if is_chosen(period.first + offset) { offsets.add(offset) }
  }

  Days { within: period, offsets }
}

pub fn Days.has(self, day: Int) -> Bool { @within.has(day) and @offsets.has(day - @within.first) }

pub fn Days.all(self, passes: fn(Int) -> Bool) -> Bool {
  claim result == every day: Int {
    if @has(day) { passes(day) }
  }

  not @within.any(day => @has(day) and not passes(day))
}

pub fn Days.is_empty(self) -> Bool { @all(_ => false) }

pub fn Days.count(self) -> Int { @offsets.count_in(0, @within.day_count()) }

// Joins the days that follow one another.
pub fn Days.runs(self) -> List<Period> {
  var runs = List<Period>()
  for day in @within.first..=@within.last {
    if not @has(day) { continue }
    if runs.last()?.last == day - 1 {
      runs[runs.size - 1].last = day
    } else {
      runs.push(Period { first: day, last: day })
    }
  }

  runs
}
