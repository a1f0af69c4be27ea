import ./capacity { booking, phone, tablet }

test "what different kinds of visitor have booked isn't added together" {
  taken = [booking(1, 2, 60, [phone]), booking(2, 3, 70, [tablet]), booking(3, 3, 5, [tablet])]
  days = Period { first: 0, last: 4 }
  expect peak_loads(taken, Set.of([phone, tablet]), days) == [0, 60, 70, 75, 0]
  expect room_for(taken, phone, days) == 40 and room_for(taken, tablet, days) == 25
}

test "oversold days are joined into runs, and leave out a day that's exactly full" {
  taken = [booking(1, 3, 60, [phone]), booking(4, 4, 50, [phone]), booking(5, 9, 51, [tablet])]
  wanted = booking(2, 5, 50, [phone, tablet])
  expect Shortage(taken, wanted, wanted.audience).runs_for(wanted.audience)
    == [Period { first: 2, last: 3 }, Period { first: 5, last: 5 }]
}

test "a booking isn't blamed for a visitor or a day that has room" {
  taken = [booking(1, 3, 60, [phone]), booking(4, 9, 10, [phone]), booking(1, 3, 10, [tablet])]
  shortage = Shortage(taken, booking(1, 9, 50, [phone, tablet]), Set.of([phone]))
  expect taken.map(it => shortage.involves(it)) == [true, false, false]
}

test "a booking isn't blamed for a day that it misses" {
  (flash, wanted) = (booking(3, 3, 100, [phone]), booking(1, 5, 40, [phone, tablet]))
  taken = [copy flash, wanted.without(capacity.oversold([flash], wanted))]
  (percent, is_blamed) = each((60, false), (61, true))
  shortage = Shortage(taken, booking(3, 4, percent, [phone]), Set.of([phone]))
  expect taken.map(it => shortage.involves(it)) == [true, is_blamed]
}

test "the earliest fit skips a gap that's a day too short" {
  taken = [booking(1, 3, 60, [phone]), booking(6, 7, 60, [tablet]), booking(8, 9, 50, [phone])]
  wanted = booking(1, 3, 50, [phone, tablet])
  expect earliest_fit(taken, wanted, Period { first: 1, last: 10 }) == Period { first: 8, last: 10 }
  expect earliest_fit(taken, wanted, Period { first: 1, last: 9 }) is none
}

test "no other dates are sought past the last year that a date can name" {
  expect year_from(2_932_896) is none
}
