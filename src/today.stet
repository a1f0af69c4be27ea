// The company's date. The time zone's own date can go back, as when an editor chooses a zone to the
// west or the clock is set back, so the date is also saved with each change that depends on it.
part of state

pub fn State.today(self, now: Moment) -> Day {
  zone = tzdata.load(@time_zone) else panic("only a known time zone is saved")
  max(zone.to_local(now).date.day_number(), @reached_day)
}

// A saved date is final, even if the clock was fast. So a change such as a sign-in doesn't save it.
fn saves_date(before: State, after: State) -> Bool {
  after.time_zone != before.time_zone
    or not after.campaigns.all_changes(before.campaigns, (_, _, _) => false)
}

// Whatever the clock says from now on, it won't be earlier than `day`.
spec fn State.has_reached(self, day: Day) -> Bool {
  every now: Moment { @today(now) >= day }
}
