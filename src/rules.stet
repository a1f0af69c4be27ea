// What every change to the State has to follow, by subject. `State.rules` calls each group.
//
// - A `guard_rule` is tested on every change.
// - A `keeps_rule` is tested too, and the `proved require` after it shows that no mutation can
//   break it, including any that's added later.
// - What's inside `if not tx.skips_proof` is only proved. It says what the rules are for, in terms
//   of what's booked. The `if` leaves out state.tests, which breaks the rules on purpose.
//
// In `all_changes`, `was` is none for a row that's being added, and `now` for one that's removed.
part of state

fn is_by_editor(tx: saved_state.Tx) -> Bool { tx.role >= Role.editor.rank() }

fn is_by_marketer(tx: saved_state.Tx) -> Bool { tx.role >= Role.marketer.rank() }

// ## Accounts

fn account_rules(before: State, after: State, edit tx: saved_state.Tx) {
  only_own_name = after.names.all_changes(before.names, (id, _, _) => id == tx.user_id)
  tx.guard_rule("only an editor can set someone else's name", only_own_name or is_by_editor(tx))

  // This looks at every sender, since a change to an account touches none of these rows.
  are_editors = Set.of(after.senders.all().values()).all(id => people.may_invite(tx.members, id))
  tx.guard_rule("an open invitation's sender is an editor who isn't disabled", are_editors)
}

// ## Regions

fn region_rules(before: State, after: State, edit tx: saved_state.Tx) {
  editor_lists_regions = tx.keeps_rule(
    "only an editor lists regions, and none is removed",
    after.regions.all_changes(before.regions, (_, _, now) => is_by_editor(tx) and now is not none),
  )
  proved require editor_lists_regions

  region_keeps_id = tx.keeps_rule(
    "a region is saved under its id, which never changes",
    after.regions.all_changes(before.regions, (id, was, now) => now?.id == (was?.id else id)),
  )
  proved require region_keeps_id
}

// ## Dates

fn date_rules(before: State, after: State, today: Day, edit tx: saved_state.Tx) {
  editor_sets_zone = tx.keeps_rule(
    "only an editor sets the time zone",
    is_by_editor(tx) or after.time_zone == before.time_zone,
  )
  proved require editor_sets_zone

  date_moves_forward = tx.keeps_rule(
    "the saved date never goes back, or skips ahead of today",
    before.reached_day <= after.reached_day <= today,
  )
  proved require date_moves_forward

  if not tx.skips_proof {
    // Days that have passed are never booked or freed, by any kind of change.
    proved require every visitor: Visitor {
      every day: Int {
        if day < today { after.booked(visitor, day) == before.booked(visitor, day) }
      }
    }

    // Once the time zone or a campaign has changed, no zone or clock brings an earlier day back.
    proved require after.has_reached(today)
      or (after.time_zone == before.time_zone and every id: Text {
        // `identical` saves the prover from comparing the sets in the rows that weren't touched.
        identical(before.campaigns.row(id), after.campaigns.row(id))
          or before.campaigns.row(id) == after.campaigns.row(id)
      })
  }
}

// ## Any change to a campaign

fn campaign_rules(before: State, after: State, today: Day, edit tx: saved_state.Tx) {
  owner_or_editor_changes = tx.keeps_rule(
    "only its owner or an editor changes a campaign",
    after.campaigns.all_old_rows(
      before.campaigns,
      it => it.owner_id == tx.user_id or is_by_editor(tx),
    ),
  )
  proved require owner_or_editor_changes

  terms_stay = tx.keeps_rule(
    "a campaign keeps its terms, and is canceled only once",
    after.campaigns.all_changes(before.campaigns, (_, was, now) => keeps_terms(was, now)),
  )
  proved require terms_stay

  // The page acts on the id that it was shown, so a wrong one would cancel another campaign.
  campaign_keeps_id = tx.keeps_rule(
    "a campaign is saved under its id, which never changes",
    after.campaigns.all_changes(before.campaigns, (id, was, now) => now?.id == (was?.id else id)),
  )
  proved require campaign_keeps_id

  if not tx.skips_proof {
    proved require every id: Text {
      if before.campaigns.row(id) is some(was) {
        after.campaigns.row(id) is some(now) and is_fair_change(was, now, today)
      }
    }

    // Nothing but a cancellation takes away a campaign's last visitor-days from today on.
    proved require every id: Text {
      if before.campaigns.row(id) is some(was) and was.has_days_left(today) {
        after.campaigns.row(id) is some(now)
          and (now.cancellation is not none or now.has_days_left(today))
      }
    }
  }
}

fn keeps_terms(was: Campaign?, now: Campaign?) -> Bool {
  earlier = was else return true
  later = now else return false
  later.owner_id == earlier.owner_id
    and later.booking.period == earlier.booking.period
    and later.booking.percent == earlier.booking.percent
    and later.requested() == earlier.requested()
    and (earlier.cancellation is none or later.cancellation == earlier.cancellation)
}

// A campaign never holds a visitor-day outside its request, never gains one that has passed, and
// loses one only by being canceled or withdrawn. It gains none where it's withdrawn.
spec fn is_fair_change(was: Campaign, now: Campaign, today: Day) -> Bool {
  every it: Visitor {
    every day: Int {
      now.asked_for(it, day) == was.asked_for(it, day)
        and (if now.share(it, day) > 0 { was.asked_for(it, day) })
        and (if now.share(it, day) > was.share(it, day) {
          day >= today and not now.withdrawn.has(it.region)
        })
        and (if now.share(it, day) < was.share(it, day) {
          (was.cancellation is none and now.cancellation is not none)
            or (now.withdrawn.has(it.region) and not was.withdrawn.has(it.region))
        })
    }
  }
}

// ## Booking

fn booking_rules(before: State, after: State, today: Day, edit tx: saved_state.Tx) {
  marketer_books_as_self = tx.keeps_rule(
    "only a marketer books, and in their own name",
    after.campaigns.all_new_values(
      before.campaigns,
      it => it.owner_id,
      id => id == tx.user_id and is_by_marketer(tx),
    ),
  )
  proved require marketer_books_as_self

  starts_from_today = tx.keeps_rule(
    "a booking starts today or later",
    after.campaigns.all_new_values(
      before.campaigns,
      it => it.booking.period.first,
      day => day >= today,
    ),
  )
  proved require starts_from_today
}

// ## Filling gaps

fn fill_rules(before: State, after: State, today: Day, edit tx: saved_state.Tx) {
  marketer_fills_own = tx.keeps_rule(
    "only a marketer fills gaps, and only their own",
    after.campaigns.all_changes(before.campaigns, (_, was, now) => {
      not fills(was, now) or (was?.owner_id == tx.user_id and is_by_marketer(tx))
    }),
  )
  proved require marketer_fills_own

  fill_only_adds = tx.keeps_rule(
    "a fill only adds visitor-days, from today on and outside withdrawn regions",
    after.campaigns.all_changes(before.campaigns, (_, was, now) => {
      not fills(was, now)
        or (was is some(earlier) and now is some(later) and only_gains_from(today, earlier, later))
    }),
  )
  proved require fill_only_adds
}

// Any change to whom a campaign reaches counts as a fill, unless it's a withdrawal.
fn fills(was: Campaign?, now: Campaign?) -> Bool {
  was is some(earlier)
    and now is some(later)
    and (later.booking != earlier.booking or later.refused != earlier.refused)
    and not withdraws(was, now)
}

// Whether a campaign that isn't canceled has kept all that it had, and gained nothing before today
// or in a region that it has left.
fn only_gains_from(today: Day, earlier: Campaign, later: Campaign) -> Bool {
  (was, now) = (earlier.booking, later.booking)
  earlier.cancellation is none and not earlier.requested().any(it => {
    was.period.any(day => if was.has(it, day) {
      not now.has(it, day)
    } else {
      now.has(it, day) and (day < today or earlier.withdrawn.has(it.region))
    })
  })
}

// ## Withdrawing from a region

fn withdrawal_rules(before: State, after: State, today: Day, edit tx: saved_state.Tx) {
  owner_withdraws = tx.keeps_rule(
    "only its owner withdraws a campaign",
    after.campaigns.all_changes(before.campaigns, (_, was, now) => {
      not withdraws(was, now) or was?.owner_id == tx.user_id
    }),
  )
  proved require owner_withdraws

  frees_just_its_region = tx.keeps_rule(
    "a withdrawal frees just its region, from today on and for good",
    after.campaigns.all_changes(before.campaigns, (_, was, now) => {
      not withdraws(was, now)
        or (was is some(earlier) and now is some(later) and only_leaves_from(today, earlier, later))
    }),
  )
  proved require frees_just_its_region
}

fn withdraws(was: Campaign?, now: Campaign?) -> Bool {
  was is some(earlier) and now is some(later) and later.withdrawn != earlier.withdrawn
}

// Whether a campaign that isn't canceled has returned to no region, has given up today and every
// later day in those that it's leaving, and otherwise has just what it had.
fn only_leaves_from(today: Day, earlier: Campaign, later: Campaign) -> Bool {
  (was, now) = (earlier.booking, later.booking)
  earlier.cancellation is none
    and later.withdrawn.has_all(earlier.withdrawn)
    and not earlier.requested().any(it => {
      is_leaving = later.withdrawn.has(it.region) and not earlier.withdrawn.has(it.region)
      was.period.any(
        day => now.has(it, day) != (was.has(it, day) and not (is_leaving and day >= today))
      )
    })
}

// ## Canceling

fn cancellation_rules(before: State, after: State, today: Day, edit tx: saved_state.Tx) {
  cancels_as_self = tx.keeps_rule(
    "nobody cancels in someone else's name",
    after.campaigns.all_new_values(
      before.campaigns,
      it => it.cancellation,
      canceled => not (canceled is some(it) and it.by_id != tx.user_id),
    ),
  )
  proved require cancels_as_self

  cancels_from_today = tx.keeps_rule(
    "a cancellation takes effect today",
    after.campaigns.all_new_values(
      before.campaigns,
      it => it.cancellation?.day,
      day => (day else today) == today,
    ),
  )
  proved require cancels_from_today
}
