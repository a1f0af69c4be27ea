// The editor's list of regions.
import calls { Edit }
import unicode
import server/backend { Now, Staff, User }
import ../share/audience { Visitor }
import ../share/period { Day }
import ../share/region { Region, RegionId, RegionName }
import ./capacity
import ./state { State }

// Each region adds six kinds of visitor to the work of checking a request.
const max_regions = 50

export query list(_: User, db: State) -> List<Region> { db.all_regions() }

// Returns the last booked day of each retired region that has one from today on. Until then, its
// visitors could be sold again under another region's name.
export query still_booked(_: User, now: Now, db: State) -> Map<RegionId, Day> {
  // Each date is a retired region's, hasn't passed, and has something booked there.
  claim succeeds and every id, last in result {
    last >= db.today(now)
      and (any key: RegionId {
        db.regions.row(key) is some(place) and place.id == id and place.is_retired
      })
      and (any it: Visitor { it.region == id and db.booked(it, last) > 0 })
  }

  // No retired region has anything booked after its date, or from today on if it has none.
  claim succeeds and every key: RegionId {
    every it: Visitor {
      every day: Int {
        if db.regions.row(key) is some(place)
            and place.is_retired
            and it.region == place.id
            and day >= db.today(now)
            and db.booked(it, day) > 0 {
          result.get(place.id) is some(last) and day <= last
        }
      }
    }
  }

  today = db.today(now)
  bookings = db.bookings_between(today, Int.max_value())
  var found = Map<RegionId, Day>()
  listed = db.all_regions()
  prove every key: RegionId {
    if db.regions.row(key) is some(place) {
      any it in listed { identical(it, place) }
    }
  }

  for done, place in listed {
    invariant every earlier in listed[..done] {
      every it: Visitor {
        every day: Int {
          if earlier.is_retired
              and it.region == earlier.id
              and day >= today
              and db.booked(it, day) > 0 {
            found.get(earlier.id) is some(last) and day <= last
          }
        }
      }
    }

    if place.is_retired
        and capacity.last_booked_day(bookings, place.id) is some(last)
        and last >= today {
      found[place.id] = last
    }
  }

  found
}

export mutation add(_: Staff, edit db: State, name: RegionName) {
  if db.regions.size() >= max_regions {
    fail calls.invalid("There can be at most {max_regions} regions, counting retired ones.")
  }

  id = db.regions.size() + 1  // No region is ever removed, so this id is new.
  db.regions.insert(id, Region { id, name: checked_name(db, id, name) })
}

export mutation rename(
  _: Staff,
  edit db: State,
  id: RegionId,
  name: Edit<RegionName>,
) -> RegionName {
  saved = db.region(id)
  new_name = checked_name(db, id, name.over(saved.name))
  db.regions.put(id, Region { ..saved, name: new_name })
  new_name
}

export mutation set_retired(_: Staff, edit db: State, id: RegionId, is_retired: Bool) {
  db.regions.put(id, Region { ..db.region(id), is_retired })
}

// Removes extra spaces from a name for the region `id`, and refuses one that reads the same as
// another region's. A place that was listed twice could be booked to 200%.
fn checked_name(db: State, id: RegionId, typed: Str) -> RegionName {
  name = RegionName.of(unicode.trim(typed).words().list().join(" "))
    else fail calls.invalid("Enter a name.")
  reading = reading_of(name)
  if reading.is_empty() { fail calls.invalid("Enter a name.") }
  for other in db.all_regions() {
    if other.id != id and reading_of(other.name) == reading {
      fail calls.invalid("There's already a region called {other.name}.")
    }
  }

  name
}

// This is only for comparing. A saved name keeps its invisible characters, which some scripts need.
fn reading_of(name: Str) -> Text {
  visible = unicode.split_where(name, is_invisible).join("")
  unicode.name_key(unicode.words(visible).join(" "))
}

fn is_invisible(c: Char) -> Bool {
  unicode.is_default_ignorable(c) or (unicode.category(c) is :control and not c.is_space())
}
