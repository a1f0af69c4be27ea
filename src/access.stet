// Who may see and do what. Queries and mutations ask these functions, and don't test the user's
// rights themselves. What's only for editors takes `Staff`, which the server tests.
part of state

pub fn is_editor(user: User) -> Bool { user.role >= Role.editor.rank() }

pub fn may_book(user: User) -> Bool { user.role >= Role.marketer.rank() }

pub fn check_may_book(user: User) {
  if not may_book(user) { fail calls.forbidden(only_marketers_book) }
}

// ## Regions
// Everyone on staff sees them all, in the order that the editor listed them.

pub fn State.all_regions(self) -> List<Region> { @regions.all().values() }

pub fn State.region(self, id: RegionId) -> Region {
  @regions.get(id) else fail calls.not_found("There's no such region.")
}

// ## Campaigns
// Everyone on staff sees them all. Reading one takes a User, so a query for strangers can't.

pub fn State.all_campaigns(self, _user: User) -> List<Campaign> { @campaigns.all().values() }

// Returns the campaigns that hold any day of a period, in the order that they were booked.
pub fn State.campaigns_during(self, user: User, period: Period) -> List<Campaign> {
  @all_campaigns(user).filter(it => it.days_within(period) is not none)
}

// Returns the campaigns that one kind of visitor is shown on one day.
pub fn State.campaigns_for(self, user: User, visitor: Visitor, day: Day) -> List<Campaign> {
  claim identical(result, @reaching(visitor, day))
  claim result.sum(it => Int(it.booking.percent)) == @booked(visitor, day)

  @all_campaigns(user).filter(it => it.reaches(visitor, day))
}

pub fn State.campaign(self, _user: User, id: Str) -> Campaign {
  @campaigns.get(id) else fail calls.not_found("There's no such campaign.")
}

// Returns why `user` may not reword or cancel a campaign, or none if they may. The page is sent
// this answer too, so it offers only what the server would allow.
pub fn refusal_to_change(user: User, saved: Campaign, today: Day) -> Str? {
  // The rules would all hold if everyone were refused, so this says exactly who isn't.
  claim (result is none)
    == ((saved.owner_id == user.id or user.role >= Role.editor.rank())
      and saved.cancellation is none
      and today <= saved.booking.period.last)

  refusal_for(saved.owner_id == user.id or is_editor(user), saved.status(today))
}

table refusal_for(is_owner_or_editor: Bool, status: Status) -> Str? {
  false | _                     => "Only its owner or an editor can change or cancel a campaign."
  true  | :canceled             => "That campaign has already been canceled."
  true  | :ended                => "That campaign has already ended."
  true  | :upcoming or :running => none
}

pub fn State.campaign_to_change(self, user: User, id: Str, today: Day) -> Campaign {
  saved = @campaign(user, id)
  if refusal_to_change(user, saved, today) is some(reason) { fail calls.forbidden(reason) }
  saved
}

// Returns why `user` may not fill a campaign's gaps, or none if they may. Filling books more of the
// banner, so even an editor can't do it in someone else's name.
pub fn refusal_to_fill(user: User, saved: Campaign, today: Day) -> Str? {
  claim (result is none)
    == (saved.owner_id == user.id
      and user.role >= Role.marketer.rank()
      and saved.cancellation is none
      and today <= saved.booking.period.last)

  if saved.owner_id != user.id or not may_book(user) {
    return "Only its owner can fill a campaign's gaps, and only while a marketer or an editor."
  }

  refusal_to_change(user, saved, today)
}

// Returns why `user` may not withdraw a campaign from a region, or none if they may.
pub fn refusal_to_withdraw(user: User, saved: Campaign, today: Day) -> Str? {
  claim (result is none)
    == (saved.owner_id == user.id
      and saved.cancellation is none
      and today <= saved.booking.period.last)

  if saved.owner_id != user.id {
    return "Only its owner can withdraw a campaign from a region."
  }

  refusal_to_change(user, saved, today)
}
