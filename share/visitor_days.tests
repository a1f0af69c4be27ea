import ./audience { Customer, Device }

// With few regions and days, kinds of visitor often have the same days.
type Few = Int where 0 <= it <= 3
type Cells = List<(Bool, Device, Customer, Few)>

// These days lie on both sides of the 64th, where the bits go on in another word.
fn plain(cells: Cells) -> Set<(Visitor, Int)> {
  Set.of(cells.map(((is_first, device, customer, day)) => {
    (Visitor { region: if is_first { 1 } else { 2 }, device, customer }, 62 + day)
  }))
}

fn packed(
  cells: Set<(Visitor, Int)>,
  within: Period = Period { first: 0, last: 65 },
) -> VisitorDays {
  everyone = Segment.everyone_in([1, 2]).audience()
  VisitorDays.of(everyone, it => Days.among(within, day => cells.has((it, day))))
}

test "a set's lines have each of its visitor-days once, and no other" (cells: Cells) {
  wanted = plain(cells)
  var listed = List<(Visitor, Int)>()
  for line in packed(wanted).lines() {
    for i, run in line.runs {
      expect i == 0 or line.runs[i - 1].last + 1 < run.first
      for day in run.first..=run.last {
        listed.extend(line.segment.audience().map(it => (it, Int(day))))
      }
    }
  }

  expect listed.size == wanted.size and Set.of(listed) == wanted
  expect packed(wanted).count() == wanted.size
}

test "sets are the same if they have the same visitor-days, however they were made" (
  cells: Cells,
  more: Cells,
) {
  sent = json.decode<VisitorDays>(json.encode(packed(plain(cells))))
  other = packed(plain(cells + more), within: Period { first: 60, last: 70 })
  is_same = plain(cells) == plain(cells + more)
  expect sent.same_as(other) == is_same and other.same_as(sent) == is_same
}
