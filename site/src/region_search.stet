// Searching campaigns by region. The Audience column's words won't do for that, since "all regions"
// names none, "except Asia" names one that's left out, and "Western Europe" isn't "Europe".
import text_search
import unicode
import ../../share/audience { Customer, Device }
import ../../share/region { Region }
import ../../src/campaigns { Summary }
import ./campaign_columns { Column, Row }

// Some words of a search, and the regions that they may mean.
pub data Mention { typed: Text, regions: List<Region> }

fn Mention.finds(self, row: Summary) -> Bool {
  @regions.any(it => row.regions.has(it.id)) or has_words("{row.banner.name} {row.owner}", @typed)
}

// Returns the campaigns that each of a search's mentions finds. The table then narrows them by the
// search's other words.
pub fn rows_for(mentions: [Mention], summaries: [Summary]) -> List<Row> {
  searched_regions = mentions.flat_map(it => it.regions.map(place => Text(place.name))).join(" ")
  summaries
    .filter(summary => mentions.all(it => it.finds(summary)))
    .map(summary => Row { summary, searched_regions })
}

// A whole name always means its region. The start of one only does if it could mean nothing else,
// so "new" still finds new customers once New Zealand is listed.
pub fn mentions_in(search: Str, listed: [Region], rows: [Summary]) -> List<Mention> {
  typed = spaced(search)
  if typed.is_empty() { return [] }
  whole = whole_names_in(typed, listed)
  begun = listed.filter(it => text_search.contains(" {spaced(it.name)}", " {typed}"))
  if whole.any(it => it.typed == typed) or begun.is_empty() or has_other_meaning(typed, rows) {
    return whole
  }

  [Mention { typed, regions: begun }]
}

// The longest names go first, and use up their words.
fn whole_names_in(search: Str, listed: [Region]) -> List<Mention> {
  var rest: Text = " {search} ", found = List<Mention>()
  for place in listed.sorted_by(it => -unicode.words(it.name).size) {
    span = text_search.find_all(rest, " {spaced(place.name)} ").first() else continue
    typed = spaced(rest[span.start..span.end])
    rest = rest.replace(" {typed} ", "  ")

    // A search ignores accents, but two regions may differ in nothing else.
    meant = listed.first_where(it => text_search.equals_no_case(spaced(it.name), typed)) else place
    found.push(Mention { typed, regions: [meant] })
  }

  found
}

// Whether some words are also in a device, a kind of customer, or any row's other columns.
fn has_other_meaning(typed: Str, rows: [Summary]) -> Bool {
  kinds = Device.all.map(it => it.label) + Customer.all.map(it => it.label)
  has_words("{kinds.join(" ")} customers", typed) or rows.any(row => {
    has_words(Column.all.filter_map(it => it.searched_text(row)).join(" "), typed)
  })
}

fn has_words(text: Str, typed: Str) -> Bool {
  unicode.words(typed).all(word => text_search.contains(text, word))
}

fn spaced(text: Str) -> Text { unicode.words(text).join(" ") }
