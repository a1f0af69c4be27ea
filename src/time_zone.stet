// The time zone in which the whole company's day begins and ends.
import calls { Edit }
import tzdata
import server/backend { Staff, User }
import ./state { State }

export query current(_: User, db: State) -> Text { db.time_zone }

export query choices(_: User) -> List<Text> { tzdata.names() }

export mutation set(_: Staff, edit db: State, name: Edit<Text?>) -> Text? {
  chosen = name.over(some(db.time_zone)) else ""
  if tzdata.load(chosen) is none { fail calls.invalid("Choose one of the listed time zones.") }
  db.time_zone = chosen
  chosen
}
