// Puts an audience into words, as in "New customers on phone in Europe and Asia".
import ./audience { Audience, Device, Segment, Visitor, segments_of }
import ./region { Region, RegionId }

// Gives one phrase for each of the audience's segments. `listed` is all of the editor's regions.
pub fn describe(audience: Audience, listed: [Region]) -> List<Text> {
  segments_of(audience).map(segment => phrase(segment, listed))
}

pub fn phrase(segment: Segment, listed: [Region]) -> Text {
  "{who(segment)}{on_devices(segment)} in {places(segment.regions, listed)}"
}

pub fn one_visitor(visitor: Visitor, listed: [Region]) -> Text {
  place = places([visitor.region], listed)
  "A {visitor.customer.name} customer on a {visitor.device.name} in {place}"
}

fn who(segment: Segment) -> Text {
  if segment.customers is [only] { "{only.label} customers" } else { "Everyone" }
}

fn on_devices(segment: Segment) -> Text {
  if segment.devices.size == Device.all.size { return "" }
  " on {segment.devices.map(device => device.name).join(" or ")}"
}

// "All regions" includes the retired ones, since campaigns still run in them.
fn places(ids: [RegionId], listed: [Region]) -> Text {
  included = listed.filter(it => ids.has(it.id))
  left_out = listed.filter(it => not ids.has(it.id))
  if included.size == 1 { return names_of(included) }
  if left_out.is_empty() { return "all regions" }
  if left_out.size * 2 < included.size { return "all regions except {names_of(left_out)}" }
  names_of(included)
}

pub fn names_of(regions: [Region]) -> Text {
  names = regions.map(it => Text(it.name))
  if names.size <= 2 { return names.join(" and ") }
  "{names[..names.size - 1].join(", ")} and {names[names.size - 1]}"
}
