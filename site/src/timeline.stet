// A month drawn from left to right, with a row of squares for each region and a bar for each
// campaign.
import locale
import time
import ../../share/period { Period, date_of }
import ../../src/calendar { Bar, Month, RegionRow }
import ../../src/campaign { Reach }
import ./parts { DateRange, date_range, heat }

pub view Timeline(month: Month, today: time.Date) {
  live dates = date_of(month.days.first).through(date_of(month.days.last))
  live width = @dates.size + 1

  <div class="scroller">
    <table aria-label="Calendar">
      <thead>
        <tr>
          <td class="label"></td>
          for date in @dates key date.day {
            <th
              scope="col"
              class.weekend={date.weekday() >= 6}
              aria-current={if date == today { "date" }}
            >
              <small>{locale.date(date, :short_weekday)}</small>
              <b>"{date.day}"</b>
            </th>
          }
        </tr>
      </thead>
      <tbody class="regions">
        <Heading title="Percent booked" width={@width}>
          "for each region's most booked kind of visitor"
        </Heading>
        for row in month.regions { <RegionSquares row={row} dates={@dates}/> }
      </tbody>
      <tbody class="campaigns">
        <Heading title="Campaigns" width={@width}>
          if month.bars.is_empty() {
            "None reaches these visitors this month."
          } else {
            "with each one's share of appearances"
          }
        </Heading>
        for bar in month.bars key bar.summary.id { <CampaignBar bar={bar} month={month.days}/> }
      </tbody>
    </table>
  </div>
  if month.bars.any(bar => bar.summary.misses_days) {
    <div class="row legend">
      for reach in Reach.all {
        <small><i class="reach-{reach.name}"></i>{reach_text(reach)}</small>
      }
    </div>
  }
}

table reach_text(reach: Reach) -> Str {
  :everyone => "Reaches all of its audience"
  :part     => "Reaches some of its audience"
  :nobody   => "Reaches nobody"
}

view Heading(title: Str, width: Int, children: view()) {
  <tr>
    <th class="heading" scope="rowgroup" colspan={width}>
      <span>"{title} "<small>children()</small></span>
    </th>
  </tr>
}

// Each square opens the preview of the kind of visitor that it's about.
view RegionSquares(row: RegionRow, dates: [time.Date]) {
  <tr>
    <th class="label" scope="row">{row.name}</th>
    for i, load in row.days key i {
      date = dates.get(i) else continue
      who = load.visitor
      <td>
        <a
          class="square heat-{heat(load.percent)}"
          href="/preview?day={date}&region={who.region}&device={who.device.name}&customer={who.customer.name}"
          aria-label="{row.name}, {locale.date(date, :month_and_day)}: {load.percent}% booked"
          data-tip="{who.customer.label} customers on {who.device.name}: {load.percent}% booked"
        >
          if load.percent > 0 { "{load.percent}" }
        </a>
      </td>
    }
  </tr>
}

view CampaignBar(bar: Bar, month: Period) {
  live summary = bar.summary

  <tr>
    <th class="label" scope="row">
      <a href="/campaigns/{@summary.id}">{@summary.banner.name}</a>
      <small>
        {@summary.owner}
        if @summary.status is :canceled { " · canceled" }
        if @summary.misses_days { " · some miss days" }
      </small>
      <small class="terms">
        "{@summary.percent}% · "<DateRange first={@summary.first} last={@summary.last}/>
      </small>
    </th>
    if bar.days.first > month.first {
      <td class="before" colspan={bar.days.first - month.first}></td>
    }
    <td class="during" colspan={bar.days.day_count()}>
      <a
        class="bar"
        class.one-day={bar.days.day_count() == 1}
        href="/campaigns/{@summary.id}"
        style.background-color={@summary.banner.color.fill}
        data-tip="{date_range(@summary.first, @summary.last)}. {@summary.reaches}."
      >
        <b>"{@summary.percent}"<wbr/>"%"</b>
        if bar.days.day_count() > 3 { <span>{@summary.reaches}</span> }
      </a>
      if @summary.misses_days { <DailyReach bar={bar}/> }
    </td>
    if bar.days.last < month.last { <td colspan={month.last - bar.days.last}></td> }
  </tr>
}

// The foot of a bar, with a solid, striped or hollow block for each day.
view DailyReach(bar: Bar) {
  <div class="daily-reach" style.color={bar.summary.banner.color.fill}>
    for i, reach in bar.reach key i {
      words = "{locale.date(date_of(bar.days.first + i), :month_and_day)}: {reach_text(reach)}"
      <i class="reach-{reach.name}" role="img" aria-label={words} data-tip={words}></i>
    }
  </div>
}
