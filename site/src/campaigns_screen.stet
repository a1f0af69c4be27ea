// Every campaign, in a table to search, filter and sort.
import fields
import extra/data_table { DataTable, FilterOption, Query }
import ../../src/campaign { Status }
import ../../src/campaigns { Summary }
import ../../src/regions
import ./layout { Shell }
import ./parts { StatusBadge, Swatch, date_range }
import ./region_search { Mention, mentions_in }

// The table wants each word of a search to be in a row. So a row that's found by region has that
// region's name in `found_by`, which isn't drawn.
data Row { summary: Summary, found_by: Text }

Row is fields.Fields

fn rows_for(mentions: [Mention], summaries: [Summary]) -> List<Row> {
  found_by = mentions.flat_map(it => it.regions.map(place => Text(place.name))).join(" ")
  summaries
    .filter(summary => mentions.all(it => it.finds(summary)))
    .map(summary => Row { summary, found_by })
}

view CampaignsScreen() at "/campaigns" in Shell {
  live summaries = await Server.campaigns.list()
  live listed = await Server.regions.list()
  var query = Query {}
  live mentions = mentions_in(@query.search, @listed, @summaries)
  live rows = rows_for(@mentions, @summaries)
  live statuses = Status.all.map(it => FilterOption { value: it.name, label: it.label })
  live columns = [
    data_table.column(
      "summary.banner.name",
      "Campaign",
      width: 240,
      cell_class: "wrap",
      also_shows: ["found_by"],
    ),
    data_table.column("summary.status", "Status", options: @statuses, cell_class: "card-top"),
    data_table.column("summary.first", "Dates"),
    data_table.column("summary.percent", "Share"),
    data_table.column("summary.reaches", "Audience", sortable: false, cell_class: "wrap"),
    data_table.column("summary.owner", "Owner", filter: true),
  ]
  live table = data_table.table(
    @rows,
    row => row.summary.id,
    @columns,
    @query,
    default_sort: "summary.status,summary.first",
    on.query: @query = value,
  )

  <title>"Campaigns"</title>
  <header>
    <hgroup>
      <h1>"Campaigns"</h1>
      <p>"Everything that's been booked, with what's running now first."</p>
    </hgroup>
  </header>
  <DataTable
    table={@table}
    label="Campaigns"
    empty="Nobody has booked the banner yet."
    cell={Cell}
  />
}

view Cell(row: Row, field: Text) {
  live summary = row.summary

  match field {
    "summary.banner.name" => <a class="row-link named" href="/campaigns/{@summary.id}">
      <Swatch color={@summary.banner.color}/>{@summary.banner.name}
    </a>
    "summary.status" => <StatusBadge status={@summary.status}/>
    "summary.first" => "{date_range(@summary.first, @summary.last)}"
    "summary.percent" => "{@summary.percent}%"
    "summary.reaches" => "{@summary.reaches}"
    else => "{@summary.owner}"
  }
}
