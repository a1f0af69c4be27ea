// Every campaign, in a table to search, filter and sort.
import extra/data_table { DataTable, FilterOption }
import ../../src/campaign { Status }
import ../../src/campaigns { Summary }
import ./layout { Shell }
import ./parts { StatusBadge, Swatch, date_range }

view CampaignsScreen() at "/campaigns" in Shell {
  live rows = await Server.campaigns.list()
  live statuses = Status.all.map(it => FilterOption { value: it.name, label: it.label })
  live columns = [
    data_table.column("banner.name", "Campaign", width: 240, cell_class: "wrap"),
    data_table.column("status", "Status", options: @statuses, cell_class: "card-top"),
    data_table.column("first", "Dates"),
    data_table.column("percent", "Share"),
    data_table.column("reaches", "Audience", sortable: false, cell_class: "wrap"),
    data_table.column("owner", "Owner", filter: true),
  ]
  live table = data_table.table(@rows, row => row.id, @columns, default_sort: "status,first")

  <title>"Campaigns"</title>
  <header>
    <hgroup>
      <h1>"Campaigns"</h1>
      <p>"Everything that's been booked, with what's running now first."</p>
    </hgroup>
  </header>
  <DataTable
    table={@table}
    label="Campaigns"
    empty="Nobody has booked the banner yet."
    cell={Cell}
  />
}

view Cell(row: Summary, field: Text) {
  match field {
    "banner.name" => <a class="row-link named" href="/campaigns/{row.id}">
      <Swatch color={row.banner.color}/>{row.banner.name}
    </a>
    "status" => <StatusBadge status={row.status}/>
    "first" => "{date_range(row.first, row.last)}"
    "percent" => "{row.percent}%"
    "reaches" => "{row.reaches}"
    else => "{row.owner}"
  }
}
