// Withdrawing a campaign from one region, while it goes on in the others.
import calls
import server/backend { Tx, User }
import ../share/audience { Visitor }
import ../share/region { RegionId }
import ./state { State }

export mutation withdraw(user: User, edit db: State, edit tx: Tx, id: Text, region: RegionId) {
  // The campaign holds nothing in that region from today on, and otherwise just what it did. No
  // other campaign changes.
  claim if succeeds {
    db.differs_only_at(old db, id)
      and (old db).saved(id) is some(was)
      and db.saved(id) is some(now)
      and now.banner == was.banner
      and now.cancellation is none
      and every it: Visitor {
        every day: Int {
          now.share(it, day)
            == (if it.region == region and day >= (old db).today(tx.now) {
              0
            } else {
              was.share(it, day)
            })
        }
      }
  }

  // That region leaves its audience and its gaps, and no other does.
  claim if succeeds {
    (old db).saved(id) is some(was)
      and db.saved(id) is some(now)
      and (every other: RegionId {
        now.withdrawn.has(other) == (was.withdrawn.has(other) or other == region)
      })
      and every it: Visitor {
        now.in_current_audience(it) == (was.in_current_audience(it) and it.region != region)
          and every day: Int {
            now.has_gap(it, day) == (was.has_gap(it, day) and it.region != region)
          }
      }
  }

  // No campaign is left without an audience, and nobody has less room than they had.
  claim if succeeds {
    db.saved(id) is some(now) and any it: Visitor { now.in_current_audience(it) }
  }

  claim every it: Visitor {
    every day: Int { db.booked(it, day) <= (old db).booked(it, day) }
  }

  // The rules would all hold if every withdrawal were refused, so this says exactly which aren't.
  claim succeeds
    == ((old db).saved(id) is some(was)
      and was.owner_id == user.id
      and was.cancellation is none
      and (old db).today(tx.now) <= was.booking.period.last
      and (old db).regions.has(region)
      and not was.withdrawn.has(region)
      and (any it: Visitor {
        it.region == region and was.asked_for(it, was.booking.period.first)
      })
      and (any it: Visitor { it.region != region and was.in_current_audience(it) })
      and not was.runs_only_in(region, (old db).today(tx.now)))

  (saved, today) = (db.campaign(user, id), db.today(tx.now))
  if state.refusal_to_withdraw(user, saved, today) is some(reason) { fail calls.forbidden(reason) }
  name = db.region(region).name
  if not saved.requested().any(it => it.region == region) {
    fail calls.invalid("This campaign didn't ask for {name}.")
  }

  if saved.withdrawn.has(region) {
    fail calls.invalid("This campaign has already been withdrawn from {name}.")
  }

  if saved.current_audience().all(it => it.region == region) {
    fail calls.invalid("{name} is the last region that this campaign reaches. Cancel it instead.")
  }

  if saved.runs_only_in(region, today) {
    fail calls.invalid(
      "{name} is the only region in which this campaign has days left to run. Cancel it instead."
    )
  }

  db.withdraw(id, region, today)
}
