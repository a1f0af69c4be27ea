// Listing, showing, rewording and canceling the campaigns that have been booked.
import calls { Edit, Seen }
import fields
import time
import server/backend { Now, Tx, User }
import ../share/audience { Audience, Visitor, regions_of }
import ../share/banner { Banner }
import ../share/period { Day, date_of }
import ../share/region { Region, RegionId }
import ../share/visitor_days { VisitorDays }
import ../share/wording
import ./account
import ./campaign { Campaign, Cancellation, Reason, Status }
import ./cancellation_mail
import ./roles { Role }
import ./state { State }

// A campaign, as a list shows it. `reaches` is its current audience in words.
pub data Summary {
  key id: Text,
  banner: Banner,
  owner: Text,
  first: time.Date,
  last: time.Date,
  percent: Int,
  reaches: Text,
  regions: List<RegionId>,  // those in that audience
  misses_days: Bool,        // whether any of that audience does
  status: Status,
}

pub Summary is fields.Fields

pub spec fn Summary.describes(self, saved: Campaign) -> Bool {
  @id == saved.id
    and @banner == saved.banner
    and @percent == saved.booking.percent
    and @first == date_of(saved.booking.period.first)
    and @last == date_of(saved.booking.period.last)
}

pub data Canceled { by: Text, date: time.Date, reason: Text }

pub data Details {
  summary: Summary,
  audience: Audience,
  refused: Audience,
  withdrawn: Set<RegionId>,  // The audiences and the gaps leave these regions out.
  gaps: VisitorDays,
  free_gaps: VisitorDays,  // those that could be filled now
  canceled: Canceled?,
  may_change: Bool,
  may_fill: Bool,
  may_withdraw: Bool,
}

pub fn summarize(db: State, saved: Campaign, regions: [Region], today: Day) -> Summary {
  claim result.describes(saved)

  (audience, misses_days) = (saved.current_audience(), saved.misses_days())
  words = wording.describe(audience, regions).join("; ")
  Summary {
    id: saved.id,
    banner: saved.banner,
    owner: account.name_of(db, saved.owner_id),
    first: date_of(saved.booking.period.first),
    last: date_of(saved.booking.period.last),
    percent: saved.booking.percent,
    reaches: if misses_days { "{words}. Some of them miss days" } else { words },
    regions: regions_of(audience),
    misses_days,
    status: saved.status(today),
  }
}

pub fn summarize_all(db: State, campaigns: [Campaign], now: Moment) -> List<Summary> {
  claim result.size == campaigns.size
  claim every i in 0..result.size { result[i].describes(campaigns[i]) }

  (regions, today) = (db.all_regions(), db.today(now))
  campaigns.map(saved => summarize(db, saved, regions, today))
}

export query list(user: User, now: Now, db: State) -> List<Summary> {
  summarize_all(db, db.all_campaigns(user), now)
}

export query details(user: User, now: Now, db: State, id: Text) -> Details {
  claim succeeds == (db.saved(id) is not none)
  claim if succeeds {
    db.saved(id) is some(it)
      and result.summary.describes(it)
      and identical(result.withdrawn, it.withdrawn)
      and (every visitor: Visitor {
        if it.withdrawn.has(visitor.region) {
          not result.audience.has(visitor) and not result.refused.has(visitor)
        } else {
          result.audience.has(visitor) == it.booking.audience.has(visitor)
            and result.refused.has(visitor) == it.refused.has(visitor)
        }
      })
      and every visitor: Visitor {
        every day: Int {
          result.gaps.has(visitor, day) == it.has_gap(visitor, day)
            and result.free_gaps.has(visitor, day) == db.can_fill(it, db.today(now), visitor, day)
        }
      }
  }

  (saved, today) = (db.campaign(user, id), db.today(now))
  Details {
    summary: summarize(db, saved, db.all_regions(), today),
    audience: saved.current_audience(),
    refused: saved.current_refused(),
    withdrawn: saved.withdrawn,
    gaps: saved.gaps(),
    free_gaps: db.free_gaps(saved, today),
    canceled: saved.cancellation.map(it => Canceled {
      by: account.name_of(db, it.by_id),
      date: date_of(it.day),
      reason: it.reason,
    }),
    may_change: state.refusal_to_change(user, saved, today) is none,
    may_fill: state.refusal_to_fill(user, saved, today) is none,
    may_withdraw: state.refusal_to_withdraw(user, saved, today) is none,
  }
}

export mutation reword(
  user: User,
  edit db: State,
  edit tx: Tx,
  id: Text,
  change: Edit<Banner>,
) -> Banner {
  // It saves the wording that it returns, and changes nothing else about any campaign.
  claim if succeeds {
    db.differs_only_at(old db, id)
      and (old db).saved(id) is some(it)
      and identical(db.saved(id), some(Campaign { ..it, banner: result }))
  }

  reworded = change.over(db.campaign_to_change(user, id, db.today(tx.now)).banner)
  db.set_banner(id, reworded)
  reworded
}

// A campaign may be canceled for its wording, so this refuses if that has changed since it was
// seen.
export mutation cancel(
  user: User,
  edit db: State,
  edit tx: Tx,
  id: Text,
  seen: Seen<Banner>,
  reason: Reason,
) {
  claim if succeeds {
    (old db).saved(id) is some(it) and (it.owner_id == user.id or user.role >= Role.editor.rank())
  }

  // It frees this campaign's share from today on, and no other campaign changes.
  claim if succeeds {
    db.differs_only_at(old db, id) and db.saved(id) is some(it) and every visitor: Visitor {
      every day: Int {
        if day >= (old db).today(tx.now) { it.share(visitor, day) == 0 }
      }
    }
  }

  // Neither its owner nor an editor is refused while it has days left.
  claim if (old db).saved(id) is some(it)
      and (it.owner_id == user.id or user.role >= Role.editor.rank())
      and it.banner == seen.value
      and it.cancellation is none
      and (old db).today(tx.now) <= it.booking.period.last {
    succeeds
  }

  today = db.today(tx.now)
  saved = db.campaign_to_change(user, id, today)
  seen.check_unchanged(saved.banner)
  db.cancel(id, Cancellation { by_id: user.id, day: today, reason })
  if saved.owner_id != user.id {
    cancellation_mail.add(edit tx, saved, account.name_of(db, user.id), reason)
  }
}
