// Small pieces that several screens use to show a campaign.
import locale
import time
import ../../share/banner { Color }
import ../../share/period { Period, date_of }
import ../../share/region { Region }
import ../../share/visitor_days { VisitorDays }
import ../../share/wording
import ../../src/campaign { Status }

// A banner, as a visitor would see it.
pub view BannerArt(headline: Str, color: Color) {
  <div class="banner-art" style.background-color={color.fill}>{headline}</div>
}

pub view Swatch(color: Color) {
  <span class="swatch" style.background-color={color.fill}></span>
}

pub view StatusBadge(status: Status) {
  <span
    class="badge"
    class.success={status is :running}
    class.primary={status is :upcoming}
    class.danger={status is :canceled}
  >
    {status.label}
  </span>
}

// Says exactly who is in a set of visitor-days, and on which days.
pub view VisitorDayList(days: VisitorDays, listed: [Region], ...ul) {
  <ul ...>
    for i, line in days.lines() key i {
      <li>
        <span>{wording.phrase(line.segment, listed)}</span>
        <small>{line.runs.map(period_text).join("; ")}</small>
      </li>
    }
  </ul>
}

// Writes "Mar 8 – Mar 14, 2027", and gives both years only if they differ.
pub fn date_range(first: time.Date, last: time.Date) -> Text { range_ends(first, last).join(" – ") }

// The same words for a narrow space, where a line may break between the dates but not inside one.
pub view DateRange(first: time.Date, last: time.Date) {
  for i, date in range_ends(first, last) key i {
    if i > 0 { " – " }
    <span class="date">{date}</span>
  }
}

fn range_ends(first: time.Date, last: time.Date) -> List<Text> {
  if first == last { return [locale.date(first)] }
  start = locale.date(first, if first.year == last.year { :month_and_day } else { :medium })
  [start, locale.date(last)]
}

pub fn period_text(days: Period) -> Text { date_range(date_of(days.first), date_of(days.last)) }

// Chooses one of the classes heat-0 to heat-4 for a booked share.
pub table heat(percent: Int) -> Int {
  0       => 0
  1..=33  => 1
  34..=66 => 2
  67..=99 => 3
  else    => 4
}
