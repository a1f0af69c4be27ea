// Filling the gaps in a campaign that now have room. Its details (campaigns.stet) say which do.
import calls { Seen }
import server/backend { Tx, User }
import ../share/audience { Visitor }
import ../share/visitor_days { VisitorDays }
import ./roles { Role }
import ./state { State }

// What was seen comes from the browser, so it's only compared with what's free now. A failure
// undoes the filling.
export mutation fill(user: User, edit db: State, edit tx: Tx, id: Text, seen: Seen<VisitorDays>) {
  // The campaign gains its full share on exactly the visitor-days that were shown, and no other
  // campaign changes.
  claim if succeeds {
    db.differs_only_at(old db, id)
      and (old db).saved(id) is some(was)
      and db.saved(id) is some(now)
      and now.banner == was.banner
      and every it: Visitor {
        every day: Int {
          now.share(it, day)
            == was.share(it, day) + (if seen.value.has(it, day) { was.booking.percent } else { 0 })
        }
      }
  }

  // Its audience is then everyone it reaches on any day.
  claim if succeeds {
    db.saved(id) is some(now) and now.booking.reaches_its_audience()
  }

  // It succeeds exactly when the owner may book, and has seen all that can be filled now.
  claim succeeds
    == ((old db).saved(id) is some(was)
      and was.owner_id == user.id
      and user.role >= Role.marketer.rank()
      and not seen.value.is_empty()
      and every it: Visitor {
        every day: Int {
          seen.value.has(it, day) == (old db).can_fill(was, (old db).today(tx.now), it, day)
        }
      })

  today = db.today(tx.now)
  if state.refusal_to_fill(user, db.campaign(user, id), today) is some(reason) {
    fail calls.forbidden(reason)
  }

  filled = db.fill_gaps(id, today)
  if not filled.same_as(seen.value) {
    fail calls.invalid(gaps_changed).with_code("changed_elsewhere")
  }

  if filled.is_empty() {
    fail calls.invalid("None of its gaps has room, so there's nothing to fill.")
  }
}

const gaps_changed =
  "Nothing was filled, since what's free has just changed. Check what's free now."
