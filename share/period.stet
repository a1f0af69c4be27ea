// Days, and runs of them.
import time

// A day is kept as its number, so that the rules are plain arithmetic.
pub type Day = time.DayNumber

pub const max_days = 366

// Both ends are included.
pub data Period { first: Day, last: Day } where first <= last and last - first < max_days

pub fn Period.between(first: Day, last: Day) -> Period? {
  if first <= last and last - first < max_days { Period { first, last } } else { none }
}

pub fn Period.has(self, day: Int) -> Bool { @first <= day <= @last }

pub fn Period.day_count(self) -> Int { @last - @first + 1 }

pub fn Period.any(self, passes: fn(Int) -> Bool) -> Bool {
  claim result == any day: Int { @has(day) and passes(day) }

  for day in @first..=@last {
    if passes(day) { return true }
  }

  false
}

// Returns the days that are in both, if there are any.
pub fn Period.overlap(self, other: Period) -> Period? {
  claim every day: Int {
    (result is some(both) and both.has(day)) == (@has(day) and other.has(day))
  }

  Period.between(max(@first, other.first), min(@last, other.last))
}

pub fn date_of(day: Day) -> time.Date { time.Date.from_day_number(day) }

expect Period.between(5, 4) is none
expect Period.between(5, 5)?.day_count() == 1
expect Period.between(1, 366) is not none and Period.between(1, 367) is none
