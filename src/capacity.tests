import ../share/audience { Customer, Device }

pub const phone = Visitor { region: 1, device: :phone, customer: :new }
pub const tablet = Visitor { region: 1, device: :tablet, customer: :new }

pub fn booking(first: Int, last: Int, percent: Percent, visitors: [Visitor]) -> Booking {
  Booking { period: Period { first, last }, percent, audience: Set.of(visitors) }
}

fn refused(bookings: [Booking], wanted: Booking) -> List<Visitor> {
  split(bookings, wanted).refused.keys()
}

test "exactly 100% fits, and 101% doesn't" {
  taken = [booking(1, 5, 60, [phone])]
  expect refused(taken, booking(1, 5, 40, [phone, tablet])).is_empty()
  expect refused(taken, booking(1, 5, 41, [phone, tablet])) == [phone]
}

test "campaigns don't clash if they differ in region, device or customer" {
  other = each(Visitor { ..phone, region: 2 }, tablet, Visitor { ..phone, customer: :returning })
  expect refused([booking(1, 5, 100, [phone])], booking(1, 5, 100, [other])).is_empty()
}

test "one shared day is a clash, and the next day isn't" {
  taken = [booking(5, 9, 100, [phone])]
  expect refused(taken, each(booking(1, 5, 1, [phone]), booking(9, 12, 1, [phone]))) == [phone]
  expect refused(taken, each(booking(1, 4, 1, [phone]), booking(10, 12, 1, [phone]))).is_empty()
}

test "campaigns that never run on the same day aren't added together" {
  taken = [booking(6, 9, 60, [phone]), booking(1, 5, 60, [phone])]
  expect refused(taken, booking(1, 9, 40, [phone])).is_empty()
}

test "the last day that a date can name is handled like any other" {
  end = 2_932_896
  taken = [booking(end, end, 100, [phone])]
  expect refused(taken, booking(end - 365, end, 1, [phone, tablet])) == [phone]
}

// Few days and one region make generated bookings overlap often.
type Few = Int where 0 <= it <= 5
data Sketch { first: Few, extra_days: Few, percent: Percent, kinds: List<(Device, Customer)> }

fn Sketch.booking(self) -> Booking {
  visitors = @kinds.map(((device, customer)) => Visitor { region: 1, device, customer })
  booking(@first, @first + @extra_days, @percent, visitors)
}

test "taking each offer in turn agrees with a ledger of every day" (requests: List<Sketch>) {
  var taken = List<Booking>(), ledger = Map<(Visitor, Int), Int>()
  for request in requests {
    wanted = request.booking()
    parts = split(taken, wanted)
    days = List.filled_by(request.extra_days + 1, i => request.first + i)
    for visitor in wanted.audience {
      is_free = days.all(day => (ledger.get((visitor, day)) else 0) + request.percent <= 100)
      expect parts.offered.has(visitor) == is_free and parts.refused.has(visitor) != is_free
      if not is_free { continue }
      for day in days { ledger.get_or_insert((visitor, day), 0) += request.percent }
    }

    taken.push(Booking { ..wanted, audience: parts.offered })
  }
}

test "booking around the clashes in turn agrees with a ledger of every day" (
  requests: List<Sketch>,
) {
  var taken = List<Booking>(), ledger = Map<(Visitor, Int), Int>()
  for request in requests {
    wanted = request.booking()
    given = wanted.without(oversold(taken, wanted))
    days = List.filled_by(request.extra_days + 1, i => request.first + i)
    for visitor in wanted.audience {
      free = days.filter(day => (ledger.get((visitor, day)) else 0) + request.percent <= 100)
      expect days.filter(day => given.has(visitor, day)) == free
      expect given.audience.has(visitor) != free.is_empty()
      for day in free { ledger.get_or_insert((visitor, day), 0) += request.percent }
    }

    taken.push(given)
  }
}
