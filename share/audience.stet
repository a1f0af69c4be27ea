// Kinds of visitor, and the audiences that are made of them.
import ./region { RegionId }

pub table Device | label: Str {
  desktop        | "Desktop"
  tablet         | "Tablet"
  phone          | "Phone"
}

pub table Customer | label: Str {
  new              | "New"
  returning        | "Returning"
}

// One kind of visitor. Everyone who opens the homepage is of exactly one kind.
pub data Visitor { region: RegionId, device: Device, customer: Customer }

// Lists a region's six kinds of visitor.
pub fn visitors_from(region: RegionId) -> List<Visitor> {
  claim every visitor: Visitor { result.has(visitor) == (visitor.region == region) }

  [
    Visitor { region, device: :desktop, customer: :new },
    Visitor { region, device: :desktop, customer: :returning },
    Visitor { region, device: :tablet, customer: :new },
    Visitor { region, device: :tablet, customer: :returning },
    Visitor { region, device: :phone, customer: :new },
    Visitor { region, device: :phone, customer: :returning },
  ]
}

// Two campaigns compete for the banner only if their audiences have a kind of visitor in common.
pub type Audience = Set<Visitor>

// Everyone who is in one of these regions, on one of these devices, and one of these customers.
// A marketer asks for one segment, but what's left once a part is refused may take several.
pub data Segment { regions: List<RegionId>, devices: List<Device>, customers: List<Customer> }

pub fn Segment.everyone_in(regions: [RegionId]) -> Segment {
  Segment { regions, devices: Device.all, customers: Customer.all }
}

// Keeps only one region, device or customer, for each that's given.
pub fn Segment.narrowed(self, region: RegionId?, device: Device?, customer: Customer?) -> Segment {
  claim every it: Visitor {
    result.has(it)
      == (@has(it)
        and (region is none or it.region == region)
        and (device is none or it.device == device)
        and (customer is none or it.customer == customer))
  }

  Segment {
    regions: @regions.filter(it => region is none or it == region),
    devices: @devices.filter(it => device is none or it == device),
    customers: @customers.filter(it => customer is none or it == customer),
  }
}

pub fn Segment.has(self, visitor: Visitor) -> Bool {
  @regions.has(visitor.region) and @devices.has(visitor.device) and @customers.has(visitor.customer)
}

pub fn Segment.has_repeats(self) -> Bool {
  claim result == (repeats(@regions) or repeats(@devices) or repeats(@customers))

  Set.of(@regions).size < @regions.size
    or Set.of(@devices).size < @devices.size
    or Set.of(@customers).size < @customers.size
}

spec fn repeats<T: Equal>(choices: [T]) -> Bool {
  any later in 0..choices.size {
    any earlier in 0..later { choices[earlier] == choices[later] }
  }
}

pub fn Segment.audience(self) -> Audience {
  claim every visitor: Visitor { result.has(visitor) == @has(visitor) }

  var visitors = Set<Visitor>()
  for done, region in @regions {
    invariant every it: Visitor {
      visitors.has(it) == (@has(it) and @regions[..done].has(it.region))
    }

    visitors.extend(visitors_from(region).filter(visitor => @has(visitor)))
  }

  visitors
}

// Breaks an audience into a few segments that don't overlap, so that it can be put into words.
// Regions in which it has the same devices and customers share a segment.
pub fn segments_of(audience: Audience) -> List<Segment> {
  claim every visitor: Visitor { covers(result, visitor) == audience.has(visitor) }

  var segments = List<Segment>()
  regions = regions_of(audience)
  for done, region in regions {
    invariant every it: Visitor {
      covers(segments, it) == (audience.has(it) and regions[..done].has(it.region))
    }

    new_devices = devices_of(audience, region, :new)
    returning_devices = devices_of(audience, region, :returning)
    if new_devices == returning_devices {
      add_region(edit segments, region, new_devices, [:new, :returning])
    } else {
      add_region(edit segments, region, new_devices, [:new])
      add_region(edit segments, region, returning_devices, [:returning])
    }
  }

  segments
}

spec fn covers(segments: [Segment], visitor: Visitor) -> Bool {
  any segment in segments { segment.has(visitor) }
}

pub fn regions_of(audience: Audience) -> List<RegionId> {
  claim every visitor in audience { result.has(visitor.region) }

  var regions = List<RegionId>()
  for visitor in audience {
    // A region's visitors are usually next to each other, which saves most of the searching.
    if regions.last() != visitor.region and not regions.has(visitor.region) {
      regions.push(visitor.region)
    }
  }

  regions.sorted()
}

fn devices_of(audience: Audience, region: RegionId, customer: Customer) -> List<Device> {
  claim every device: Device {
    result.has(device) == audience.has(Visitor { region, device, customer })
  }

  Device.all.filter(device => audience.has(Visitor { region, device, customer }))
}

// Adds a region to the segment that has these devices and customers, or else starts one.
fn add_region(
  edit segments: List<Segment>,
  region: RegionId,
  devices: List<Device>,
  customers: List<Customer>,
) {
  claim every it: Visitor {
    covers(segments, it)
      == (covers(old segments, it)
        or (it.region == region and devices.has(it.device) and customers.has(it.customer)))
  }

  if devices.is_empty() { return }
  match segments.find_where(it => it.devices == devices and it.customers == customers) {
    some(at) => segments[at].regions.push(region)
    none => segments.push(Segment { regions: [region], devices, customers })
  }
}
