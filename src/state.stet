// What the server saves, and the rules that every change has to follow. access.stet says who may
// see and do what.
part access
part schedule
part today

import calls
import tzdata
import server/backend { User }
import server/members
import server/saved_state
import server/store
import ../share/audience { Visitor }
import ../share/banner { Banner }
import ../share/days { Days }
import ../share/period { Day, Period }
import ../share/region { Region, RegionId }
import ../share/visitor_days { VisitorDays }
import ./campaign { Campaign, Cancellation, Status }
import ./capacity { Booking, Split }
import ./people
import ./roles { Role }

pub type UserName = Text
  where not it.is_blank() and it.char_count() <= 100, "Enter a name of up to 100 characters."

pub type State {
  // By user id. Colleagues are shown these, and not email addresses.
  pub names: store.Table<Text, UserName> = store.Table(),

  // Who last sent each invitation that hasn't been accepted, by the id of whoever is invited. One
  // that was sent before senders were saved has no row.
  pub senders: store.Table<Text, Text> = store.Table(),
  pub regions: store.Table<RegionId, Region> = store.Table(),
  pub time_zone: Text = "UTC",

  // Today is never earlier than this (today.stet).
  reached_day: Day = 0,

  // By id. It's private, so only access.stet and schedule.stet can read or change it.
  campaigns: store.Table<Text, Campaign> = store.Table(),
}

pub State is store.Tables

pub const database = saved_state.Database<State>.new()

// Users sign in with an email address that they've shown is theirs. Their session is in a cookie.
pub const store_options: saved_state.Options = saved_state.Options {
  members: members.Options {
    token_transport: :cookie,
    names: :confirmed_emails,
    top_role: Role.editor.rank(),  // An editor who leaves can then be disabled by another.
  },
}

pub State is saved_state.Stored {
  keeps_members = true
  keeps_jobs = true
  staff_role = Role.editor.rank()  // The lowest rank for an export that takes `Staff`.

  fn add_to_change(before: State, edit after: State, edit tx: saved_state.Tx) {
    if saves_date(before, after) { after.reached_day = before.today(tx.now) }
  }

  // This runs after every change, and nothing is saved if a rule is broken. Each `proved require`
  // also shows that no mutation can break its rule, including any that's added later.
  fn rules(before: State, after: State, edit tx: saved_state.Tx) {
    State { names, senders, regions, time_zone, reached_day, campaigns } = after
    is_editor = tx.role >= Role.editor.rank()

    only_own_name = names.all_changes(before.names, (member_id, _, _) => member_id == tx.user_id)
    tx.guard_rule("only an editor can set someone else's name", only_own_name or is_editor)

    // This looks at every sender, since a change to an account touches none of these rows.
    are_editors = Set.of(senders.all().values()).all(id => people.may_invite(tx.members, id))
    tx.guard_rule("an open invitation's sender is an editor who isn't disabled", are_editors)

    editor_lists =
      regions.all_changes(before.regions, (_, _, region) => { is_editor and region is not none })

    kept_regions = tx.keeps_rule("only an editor lists regions, and none is removed", editor_lists)
    proved require kept_regions

    kept_zone =
      tx.keeps_rule("only an editor sets the time zone", is_editor or time_zone == before.time_zone)
    proved require kept_zone

    books_as_self = campaigns.all_new_values(
      before.campaigns,
      it => it.owner_id,
      id => id == tx.user_id and tx.role >= Role.marketer.rank(),
    )
    kept_owners = tx.keeps_rule("only a marketer books, and in their own name", books_as_self)
    proved require kept_owners

    may_change =
      campaigns.all_old_rows(before.campaigns, it => it.owner_id == tx.user_id or is_editor)
    kept_control = tx.keeps_rule("only its owner or an editor changes a campaign", may_change)
    proved require kept_control

    has_same_terms = campaigns.all_changes(before.campaigns, (_, was, now) => keeps_terms(was, now))
    kept_terms =
      tx.keeps_rule("a campaign keeps its terms, and is canceled only once", has_same_terms)
    proved require kept_terms

    fills_own = campaigns.all_changes(before.campaigns, (_, was, now) => {
      not fills(was, now) or (was?.owner_id == tx.user_id and tx.role >= Role.marketer.rank())
    })

    kept_filling = tx.keeps_rule("only a marketer fills gaps, and only their own", fills_own)
    proved require kept_filling

    withdraws_own = campaigns.all_changes(before.campaigns, (_, was, now) => {
      not withdraws(was, now) or was?.owner_id == tx.user_id
    })

    kept_withdrawing = tx.keeps_rule("only its owner withdraws a campaign", withdraws_own)
    proved require kept_withdrawing

    cancels_as_self = campaigns.all_new_values(
      before.campaigns,
      it => it.cancellation,
      canceled => not (canceled is some(it) and it.by_id != tx.user_id),
    )
    kept_blame = tx.keeps_rule("nobody cancels in someone else's name", cancels_as_self)
    proved require kept_blame

    // The page acts on the id that it was shown, so a wrong one would cancel another campaign.
    has_own_id = campaigns.all_changes(
      before.campaigns,
      (id, was, now) => now?.id == (was?.id else id),
    ) and regions.all_changes(before.regions, (id, was, now) => now?.id == (was?.id else id))
    kept_ids = tx.keeps_rule("a row is saved under its id, which never changes", has_own_id)
    proved require kept_ids

    today = before.today(tx.now)
    is_from_today = campaigns.all_new_values(
      before.campaigns,
      it => it.booking.period.first,
      day => day >= today,
    )
      and campaigns.all_new_values(
        before.campaigns,
        it => it.cancellation?.day,
        day => (day else today) == today,
      )
    kept_past = tx.keeps_rule("days that have passed are never booked or freed", is_from_today)
    proved require kept_past

    only_gains = campaigns.all_changes(before.campaigns, (_, was, now) => {
      not fills(was, now)
        or (was is some(earlier) and now is some(later) and only_gains_from(today, earlier, later))
    })

    kept_days = tx.keeps_rule(
      "a fill only adds visitor-days, from today on and outside withdrawn regions",
      only_gains,
    )
    proved require kept_days

    only_leaves = campaigns.all_changes(before.campaigns, (_, was, now) => {
      not withdraws(was, now)
        or (was is some(earlier) and now is some(later) and only_leaves_from(today, earlier, later))
    })

    kept_rest =
      tx.keeps_rule("a withdrawal frees just its region, from today on and for good", only_leaves)
    proved require kept_rest

    is_in_order = before.reached_day <= reached_day <= today
    kept_date =
      tx.keeps_rule("the saved date never goes back, or skips ahead of today", is_in_order)
    proved require kept_date

    // What those rules are for: nobody's past changes, and no time zone brings a day back.
    if not tx.skips_proof {
      proved require every visitor: Visitor {
        every day: Int {
          if day < today { after.booked(visitor, day) == before.booked(visitor, day) }
        }
      }

      proved require after.has_reached(today)
        or (time_zone == before.time_zone and every id: Text {
          // `identical` saves the prover from comparing the sets in the rows that weren't touched.
          identical(before.campaigns.row(id), campaigns.row(id))
            or before.campaigns.row(id) == campaigns.row(id)
        })
    }

    // A campaign never holds a visitor-day outside its request, never gains one that has passed,
    // and loses one only by being canceled or withdrawn. It gains none where it's withdrawn.
    if not tx.skips_proof {
      proved require every id: Text {
        if before.campaigns.row(id) is some(was) {
          campaigns.row(id) is some(now) and is_fair_change(was, now, today)
        }
      }
    }

    // Nothing but a cancellation takes away a campaign's last visitor-days from today on.
    if not tx.skips_proof {
      proved require every id: Text {
        if before.campaigns.row(id) is some(was) and was.has_days_left(today) {
          campaigns.row(id) is some(now)
            and (now.cancellation is not none or now.has_days_left(today))
        }
      }
    }

    // The guard tests the campaigns that have changed, and the proof is about all of them.
    has_room = campaigns.all_new_values(
      before.campaigns,
      it => it.held(),
      held => not (held is some(booking) and after.is_oversold(booking)),
    )
    tx.guard_rule("no kind of visitor is booked beyond 100% on any day", has_room)
    if not tx.skips_proof {
      proved require if before.is_never_oversold() { after.is_never_oversold() }
    }
  }
}

// `was` is none for a campaign that's being added, and `now` for one that's being removed.
fn keeps_terms(was: Campaign?, now: Campaign?) -> Bool {
  earlier = was else return true
  later = now else return false
  later.owner_id == earlier.owner_id
    and later.booking.period == earlier.booking.period
    and later.booking.percent == earlier.booking.percent
    and later.requested() == earlier.requested()
    and (earlier.cancellation is none or later.cancellation == earlier.cancellation)
}

fn withdraws(was: Campaign?, now: Campaign?) -> Bool {
  was is some(earlier) and now is some(later) and later.withdrawn != earlier.withdrawn
}

// Any other change to whom a campaign reaches has to follow the rules for filling.
fn fills(was: Campaign?, now: Campaign?) -> Bool {
  was is some(earlier)
    and now is some(later)
    and (later.booking != earlier.booking or later.refused != earlier.refused)
    and not withdraws(was, now)
}

// Whether a campaign that isn't canceled has kept all that it had, and gained nothing before today
// or in a region that it has left.
fn only_gains_from(today: Day, earlier: Campaign, later: Campaign) -> Bool {
  (was, now) = (earlier.booking, later.booking)
  earlier.cancellation is none and not earlier.requested().any(it => {
    was.period.any(day => if was.has(it, day) {
      not now.has(it, day)
    } else {
      now.has(it, day) and (day < today or earlier.withdrawn.has(it.region))
    })
  })
}

// Whether a campaign that isn't canceled has returned to no region, has given up today and every
// later day in those that it's leaving, and otherwise has just what it had.
fn only_leaves_from(today: Day, earlier: Campaign, later: Campaign) -> Bool {
  (was, now) = (earlier.booking, later.booking)
  earlier.cancellation is none
    and later.withdrawn.has_all(earlier.withdrawn)
    and not earlier.requested().any(it => {
      is_leaving = later.withdrawn.has(it.region) and not earlier.withdrawn.has(it.region)
      was.period.any(
        day => now.has(it, day) != (was.has(it, day) and not (is_leaving and day >= today))
      )
    })
}

spec fn is_fair_change(was: Campaign, now: Campaign, today: Day) -> Bool {
  every it: Visitor {
    every day: Int {
      now.asked_for(it, day) == was.asked_for(it, day)
        and (if now.share(it, day) > 0 { was.asked_for(it, day) })
        and (if now.share(it, day) > was.share(it, day) {
          day >= today and not now.withdrawn.has(it.region)
        })
        and (if now.share(it, day) < was.share(it, day) {
          (was.cancellation is none and now.cancellation is not none)
            or (now.withdrawn.has(it.region) and not was.withdrawn.has(it.region))
        })
    }
  }
}
