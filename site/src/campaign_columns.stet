// The columns of the table of campaigns. The table, its cells and the search for regions all match
// on this list, so a new column won't compile until each of them deals with it.
import fields
import locale
import extra/data_table { FilterOption }
import ../../src/campaign { Status }
import ../../src/campaigns { Summary }

// `searched_regions` is never drawn, and is the same on every row. It has the names of the regions
// that the search mentions, so that the table, which looks for each of the search's words in a row,
// keeps the rows that were chosen by their audience.
pub data Row { summary: Summary, searched_regions: Text }

pub Row is fields.Fields

pub table Column | field: Str            | label: Str {
  campaign       | "summary.banner.name" | "Campaign"
  status         | "summary.status"      | "Status"
  dates          | "summary.first"       | "Dates"
  share          | "summary.percent"     | "Share"
  audience       | "summary.reaches"     | "Audience"
  owner          | "summary.owner"       | "Owner"
}

pub fn Column.with_field(field: Str) -> Column {
  Column.all.first_where(it => it.field == field) else panic("the table has only these columns")
}

pub fn Column.for_table(self) -> data_table.Column {
  match self {
    :campaign => {
      hidden: List<Text> = ["searched_regions"]
      data_table.column(@field, @label, width: 240, cell_class: "wrap", also_shows: hidden)
    }
    :status => {
      options = Status.all.map(it => FilterOption { value: it.name, label: it.label })
      data_table.column(@field, @label, options: options, cell_class: "card-top")
    }
    :dates | :share => data_table.column(@field, @label)
    :audience => data_table.column(@field, @label, sortable: false, cell_class: "wrap")
    :owner => data_table.column(@field, @label, filter: true)
  }
}

// What the table's search reads in a column. It's none for the audience, whose words are about
// regions too (region_search.stet).
pub fn Column.searched_text(self, summary: Summary) -> Text? {
  match self {
    :campaign => Text(summary.banner.name)
    :status => Text(summary.status.label)
    :dates => locale.date(summary.first)
    :share => Text("{summary.percent}")
    :audience => none
    :owner => summary.owner
  }
}
