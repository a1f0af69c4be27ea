// The first screen: a month of the banner, for everyone or for just some kinds of visitor.
import icons { Icon }
import locale
import time
import ../../share/audience { Customer, Device }
import ../../share/period { date_of }
import ../../share/region { RegionId }
import ../../src/account
import ../../src/calendar
import ../../src/regions
import ./layout { Shell }
import ./timeline { Timeline }

view CalendarScreen(
  edit month: time.YearMonth? = none,
  edit region: RegionId? = none,
  edit device: Device? = none,
  edit customer: Customer? = none,
) at "/" in Shell {
  live shown = await Server.calendar.month(@month, @region, @device, @customer)
  live listed = await Server.regions.list()
  live me = await Server.account.me()
  live first_date = date_of(@shown.days.first)

  fn turn(months: Int) {
    @month = (@month else @first_date.year_month()).plus_months(months)
  }

  <title>"Calendar"</title>
  <header>
    <hgroup>
      <h1>{locale.date(@first_date, :month_and_year)}</h1>
      <p>"Who has the top of the homepage, and where there's still room."</p>
    </hgroup>
    if @me.may_book and not @listed.is_empty() {
      <a class="button primary wide-only" href="/book">"Book the banner"</a>
    }
  </header>
  if @listed.is_empty() {
    <NoRegions is_editor={@me.is_editor}/>
  } else {
    <div class="row">
      <button class="icon" aria-label="Previous month" on.click={turn(-1)}>
        <Icon name={icons.chevron_left}/>
      </button>
      <button on.click={@month = none}>"This month"</button>
      <button class="icon" aria-label="Next month" on.click={turn(1)}>
        <Icon name={icons.chevron_right}/>
      </button>
      <div class="filters">
        <select aria-label="Region" value={edit @region}>
          <option value="">"All regions"</option>
          for place in @listed { <option value={place.id}>{place.name}</option> }
        </select>
        <select aria-label="Device" value={edit @device}>
          <option value="">"All devices"</option>
          for choice in Device.all { <option value={choice}>{choice.label}</option> }
        </select>
        <select aria-label="Customer" value={edit @customer}>
          <option value="">"All customers"</option>
          for choice in Customer.all { <option value={choice}>{choice.label}</option> }
        </select>
      </div>
    </div>
    <Timeline month={@shown} today={@me.today}/>
  }
}

view NoRegions(is_editor: Bool) {
  <div class="empty">
    <Icon name={icons.globe}/>
    if is_editor {
      <p>
        "Start by listing the regions that your visitors come from. Then invite your marketers."
      </p>
      <a class="button primary" href="/regions">"List the regions"</a>
    } else {
      <p>"The calendar opens once an editor has listed the regions."</p>
    }
  </div>
}
