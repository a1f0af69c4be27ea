import ./audience { Customer }

const regions: List<Region> = [
  Region { id: 1, name: "Europe" },
  Region { id: 2, name: "Asia" },
  Region { id: 3, name: "Africa" },
  Region { id: 4, name: "Americas" },
  Region { id: 5, name: "Antarctica", is_retired: true },
]

fn visitors(
  ids: List<RegionId>,
  devices: List<Device> = [:desktop, :tablet, :phone],
  customers: List<Customer> = [:new, :returning],
) -> Audience {
  Segment { regions: ids, devices, customers }.audience()
}

test "regions are named, unless it's shorter to say which are left out" {
  expect describe(visitors([]), regions).is_empty()
  expect describe(visitors([2]), regions) == ["Everyone in Asia"]
  expect describe(visitors([3, 1]), regions) == ["Everyone in Europe and Africa"]
  expect describe(visitors([1, 2, 4]), regions) == ["Everyone in all regions except Africa"]
  expect describe(visitors([1, 2, 3, 4]), regions) == ["Everyone in all regions"]
}

test "a retired region is always named" {
  expect describe(visitors([1, 2, 3, 4, 5]), regions)
    == ["Everyone in Europe, Asia, Africa, Americas and Antarctica"]
}

test "an audience with a corner cut out takes several phrases" {
  rest = visitors([1, 2]).difference(visitors([2], [:phone], [:new]))
  expect describe(rest, regions) == [
    "Everyone in Europe",
    "New customers on desktop or tablet in Asia",
    "Returning customers in Asia",
  ]
}
