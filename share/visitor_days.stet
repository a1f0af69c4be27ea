// Sets of visitor-days. A visitor-day is one kind of visitor on one day.
import bytes { Bytes }
import json { Json }
import ./audience { Audience, Segment, Visitor, segments_of }
import ./days { Days }
import ./period { Period }

pub type VisitorDays { rows: Map<Visitor, Days> }

pub VisitorDays is Bytes
pub VisitorDays is Json

pub fn VisitorDays.new() -> VisitorDays { VisitorDays { rows: Map() } }

// Gathers the days that `days_for` gives for each kind of visitor in an audience.
pub fn VisitorDays.of(audience: Audience, days_for: fn(Visitor) -> Days) -> VisitorDays {
  claim every it: Visitor {
    every day: Int {
      result.has(it, day) == (audience.has(it) and days_for(it).has(day))
    }
  }

  var rows = Map<Visitor, Days>()
  for visitor in audience {
    invariant every it: Visitor {
      every day: Int {
        (rows.get(it) is some(row) and row.has(day))
          == (audience.has(it) and not _rest.has(it) and days_for(it).has(day))
      }
    }

    days = days_for(visitor)
    if not days.is_empty() { rows[visitor] = days }
  }

  VisitorDays { rows }
}

pub fn VisitorDays.days_of(self, visitor: Visitor) -> read Days? { @rows.get(visitor) }

pub fn VisitorDays.has(self, visitor: Visitor, day: Int) -> Bool {
  @days_of(visitor) is some(days) and days.has(day)
}

pub fn VisitorDays.all(self, passes: fn(Visitor, Int) -> Bool) -> Bool {
  claim result == every it: Visitor {
    every day: Int {
      if @has(it, day) { passes(it, day) }
    }
  }

  @rows.all((visitor, days) => days.all(day => passes(visitor, day)))
}

pub fn VisitorDays.is_empty(self) -> Bool {
  claim result == every it: Visitor {
    every day: Int { not @has(it, day) }
  }

  @all((_, _) => false)
}

// `==` would also compare how the two are stored.
pub fn VisitorDays.same_as(self, other: VisitorDays) -> Bool {
  claim result == every it: Visitor {
    every day: Int { @has(it, day) == other.has(it, day) }
  }

  @all((it, day) => other.has(it, day)) and other.all((it, day) => @has(it, day))
}

pub fn VisitorDays.count(self) -> Int { @rows.map((_, days) => days.count()).sum() }

// Everyone in a segment, on each of these runs of days.
pub data Line { segment: Segment, runs: List<Period> }

// Breaks the set into lines that don't overlap, so that it can be put into words. Kinds of visitor
// share a line only if they have the same days.
pub fn VisitorDays.lines(self) -> List<Line> {
  var alike = Map<List<Period>, Audience>()
  for visitor, days in @rows { alike.get_or_insert(days.runs(), Set()).add(visitor) }

  var lines = List<Line>()
  for runs, audience in alike {
    for segment in segments_of(audience) { lines.push(Line { segment, runs }) }
  }

  lines
}
