// Every campaign, in a table to search, filter and sort.
import extra/data_table { DataTable, Query }
import ../../src/campaigns
import ../../src/regions
import ./campaign_columns { Column, Row }
import ./layout { Shell }
import ./parts { StatusBadge, Swatch, date_range }
import ./region_search { mentions_in, rows_for }

view CampaignsScreen() at "/campaigns" in Shell {
  live summaries = await Server.campaigns.list()
  live listed = await Server.regions.list()
  var query = Query {}
  live mentions = mentions_in(@query.search, @listed, @summaries)
  live rows = rows_for(@mentions, @summaries)
  live columns = Column.all.map(it => it.for_table())
  live table = data_table.table(
    @rows,
    row => row.summary.id,
    @columns,
    @query,
    default_sort: "summary.status,summary.first",
    on.query: @query = value,
  )

  <title>"Campaigns"</title>
  <header>
    <hgroup>
      <h1>"Campaigns"</h1>
      <p>"Everything that's been booked, with what's running now first."</p>
    </hgroup>
  </header>
  <DataTable
    table={@table}
    label="Campaigns"
    empty="Nobody has booked the banner yet."
    cell={Cell}
  />
}

view Cell(row: Row, field: Text) {
  live summary = row.summary

  match Column.with_field(field) {
    :campaign => <a class="row-link named" href="/campaigns/{@summary.id}">
      <Swatch color={@summary.banner.color}/>{@summary.banner.name}
    </a>
    :status => <StatusBadge status={@summary.status}/>
    :dates => "{date_range(@summary.first, @summary.last)}"
    :share => "{@summary.percent}%"
    :audience => "{@summary.reaches}"
    :owner => "{@summary.owner}"
  }
}
