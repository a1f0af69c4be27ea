// Who may see and do what. Queries and mutations get their rows from these functions, and don't
// test the user themselves. What's only for editors takes `Staff`, which the server tests.
part of state

pub fn is_editor(user: User) -> Bool { user.role >= Role.editor.rank() }

pub fn may_book(user: User) -> Bool { user.role >= Role.marketer.rank() }

pub fn check_may_book(user: User) {
  if not may_book(user) {
    fail calls.forbidden("Only marketers can book the banner. Ask an editor to make you one.")
  }
}

// ## Regions
// Everyone on staff sees them all, in the order that the editor listed them.

pub fn State.all_regions(self) -> List<Region> { @regions.all().values() }

pub fn State.region(self, id: RegionId) -> Region {
  @regions.get(id) else fail calls.not_found("There's no such region.")
}
