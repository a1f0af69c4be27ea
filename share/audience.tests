// With few regions, generated audiences often have several kinds of visitor in the same one.
type FewRegions = Int where 1 <= it <= 3

test "each kind of visitor in an audience is in one of its segments, and no other is in any" (
  kinds: List<(FewRegions, Device, Customer)>,
) {
  wanted = Set.of(kinds.map(((region, device, customer)) => Visitor { region, device, customer }))
  described = segments_of(wanted).flat_map(segment => segment.audience().keys())
  expect described.size == wanted.size and Set.of(described).same_as(wanted)
}

test "a choice that's repeated counts once" {
  segment = Segment { regions: [1, 2, 1], devices: [:phone, :phone], customers: [:new] }
  expect segment.audience().size == 2
}
