import ./audience { Customer, visitors_from }

const regions: List<Region> = [
  Region { id: 1, name: "Europe" },
  Region { id: 2, name: "Asia" },
  Region { id: 3, name: "Africa" },
  Region { id: 4, name: "Americas" },
  Region { id: 5, name: "Antarctica", is_retired: true },
]

fn visitors(
  ids: List<RegionId>,
  devices: List<Device> = [:desktop, :tablet, :phone],
  customers: List<Customer> = [:new, :returning],
) -> Audience {
  Segment { regions: ids, devices, customers }.audience()
}

test "regions are named, unless it's shorter to say which are left out" {
  expect describe(visitors([]), regions).is_empty()
  expect describe(visitors([2]), regions) == ["Everyone in Asia"]
  expect describe(visitors([3, 1]), regions) == ["Everyone in Europe and Africa"]
  expect describe(visitors([1, 2, 4]), regions[..4]) == ["Everyone in all regions except Africa"]
  expect describe(visitors([1, 2, 3, 4]), regions[..4]) == ["Everyone in all regions"]
}

test "a retired region counts like any other" {
  expect describe(visitors([1, 2, 5]), regions) == ["Everyone in Europe, Asia and Antarctica"]
  expect describe(visitors([1, 2, 3, 4]), regions) == ["Everyone in all regions except Antarctica"]
  expect describe(visitors([1, 2, 3, 4, 5]), regions) == ["Everyone in all regions"]
}

test "an audience with a corner cut out takes several phrases" {
  rest = visitors([1, 2]).difference(visitors([2], [:phone], [:new]))
  expect describe(rest, regions) == [
    "Everyone in Europe",
    "New customers on desktop or tablet in Asia",
    "Returning customers in Asia",
  ]
}

// ## Reading the words back

// Whether a reader would take a phrase to include this visitor, who is from the region `place`.
fn speaks_of(words: Str, visitor: Visitor, place: Str) -> Bool {
  (people, some(area)) = words.cut_text(" in ") else panic("it names no region")
  is_there = if area.starts_with("all regions") {
    not area.contains(place)
  } else {
    area.contains(place)
  }

  is_there
    and (people.starts_with("Everyone") or people.starts_with(visitor.customer.label))
    and (not people.contains(" on ") or people.contains(visitor.device.name))
}

// How much of one region an audience has. Whole regions are common, so that they share a phrase.
type Part = nobody | everyone | only(List<(Device, Customer)>)
type Parts = List<(Part, Bool)> where it.size <= 9

test "an audience's words speak of each of its visitors once, and of nobody else" (parts: Parts) {
  var listed = List<Region>(), wanted = Set<Visitor>()
  for id, (part, is_retired) in parts {
    listed.push(Region { id, name: "Region {id}", is_retired })
    wanted.extend(visitors_from(id).filter(it => match part {
      :nobody => false
      :everyone => true
      :only(kinds) => kinds.has((it.device, it.customer))
    }))
  }

  phrases = describe(wanted, listed)
  for place in listed {
    for visitor in visitors_from(place.id) {
      expect phrases.count(it => speaks_of(it, visitor, place.name))
        == if wanted.has(visitor) { 1 } else { 0 }
    }
  }
}
