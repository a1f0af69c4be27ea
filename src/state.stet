// What the server saves. Its parts say who may see and do what (access.stet), what every change has
// to follow (rules.stet), how campaigns are booked (schedule.stet) and what day it is (today.stet).
part access
part rules
part schedule
part today

import calls
import tzdata
import server/backend { User }
import server/members
import server/saved_state
import server/store
import ../share/audience { Visitor }
import ../share/banner { Banner }
import ../share/days { Days }
import ../share/offer_kind { OfferKind }
import ../share/period { Day, Period }
import ../share/refusals { only_marketers_book }
import ../share/region { Region, RegionId }
import ../share/visitor_days { VisitorDays }
import ./campaign { Campaign, Cancellation, Status }
import ./capacity { Booking }
import ./people
import ./roles { Role }

pub type UserName = Text
  where not it.is_blank() and it.char_count() <= 100, "Enter a name of up to 100 characters."

pub type State {
  // By user id. Colleagues are shown these, and not email addresses.
  pub names: store.Table<Text, UserName> = store.Table(),

  // Who last sent each invitation that hasn't been accepted, by the id of whoever is invited. One
  // that was sent before senders were saved has no row.
  pub senders: store.Table<Text, Text> = store.Table(),
  pub regions: store.Table<RegionId, Region> = store.Table(),
  pub time_zone: Text = "UTC",

  // Today is never earlier than this (today.stet).
  reached_day: Day = 0,

  // By id. It's private, so only this file and its parts can read or change it.
  campaigns: store.Table<Text, Campaign> = store.Table(),
}

pub State is store.Tables

pub const database = saved_state.Database<State>.new()

// Users sign in with an email address that they've shown is theirs. Their session is in a cookie.
pub const store_options: saved_state.Options = saved_state.Options {
  members: members.Options {
    token_transport: :cookie,
    names: :confirmed_emails,
    top_role: Role.editor.rank(),  // An editor who leaves can then be disabled by another.
  },
}

pub State is saved_state.Stored {
  keeps_members = true
  keeps_jobs = true
  staff_role = Role.editor.rank()  // The lowest rank for an export that takes `Staff`.

  fn add_to_change(before: State, edit after: State, edit tx: saved_state.Tx) {
    if saves_date(before, after) { after.reached_day = before.today(tx.now) }
  }

  // This runs after every change, and nothing is saved if a rule is broken. The calendar's main
  // rule is here, and the others are in rules.stet, which also says how to read one.
  fn rules(before: State, after: State, edit tx: saved_state.Tx) {
    // A new field won't compile until it's listed here, as a reminder to give it rules.
    State { names: _, senders: _, regions: _, time_zone: _, reached_day: _, campaigns } = after
    today = before.today(tx.now)

    account_rules(before, after, edit tx)
    region_rules(before, after, edit tx)
    date_rules(before, after, today, edit tx)
    campaign_rules(before, after, today, edit tx)
    booking_rules(before, after, today, edit tx)
    fill_rules(before, after, today, edit tx)
    withdrawal_rules(before, after, today, edit tx)
    cancellation_rules(before, after, today, edit tx)

    // The guard tests the campaigns that have changed, and the proof is about all of them.
    oversells_nobody = campaigns.all_new_values(
      before.campaigns,
      it => it.held(),
      held => not (held is some(booking) and after.is_oversold(booking)),
    )
    tx.guard_rule("no kind of visitor is booked beyond 100% on any day", oversells_nobody)
    if not tx.skips_proof {
      proved require if before.is_never_oversold() { after.is_never_oversold() }
    }
  }
}
