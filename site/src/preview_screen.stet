// Where anyone on staff sees the mix of campaigns for one kind of visitor on one date.
import icons { Icon }
import locale
import time
import ../../share/audience { Customer, Device, Visitor }
import ../../share/region { Region, RegionId }
import ../../share/wording
import ../../src/account
import ../../src/preview { Mix }
import ../../src/regions
import ./audience_grid { AudienceGrid }
import ./layout { Shell }
import ./mix_view { MixView }
import ./parts { heat }

view PreviewScreen(
  edit day: time.Date? = none,
  edit region: RegionId? = none,
  edit device: Device = :desktop,
  edit customer: Customer = :new,
) at "/preview" in Shell {
  live found = await Server.preview.mix(@day, @region, @device, @customer)
  live listed = await Server.regions.list()
  live me = await Server.account.me()

  fn show(visitor: Visitor) {
    (@region, @device, @customer) = (visitor.region, visitor.device, visitor.customer)
  }

  <title>"Preview"</title>
  <header>
    <hgroup>
      <h1>"Preview"</h1>
      <p>"See the homepage as one kind of visitor would, on any date."</p>
    </hgroup>
  </header>
  if @found is some(mix) {
    // The controls show what's been asked for, which on a slow network is ahead of the mix.
    asked = Visitor {
      region: @region else mix.visitor.region,
      device: @device,
      customer: @customer,
    }
    <div class="row">
      <DayPicker date={@day else mix.date} on.pick={@day = value}/>
      <VisitorPicker visitor={asked} listed={@listed} on.pick={show(value)}/>
    </div>
    is_open = @listed.any(it => it.id == mix.visitor.region and not it.is_retired)
    <MixView
      mix={mix}
      listed={@listed}
      may_book={@me.may_book and is_open and mix.date >= @me.today}
    />
    <Everyone mix={mix} listed={@listed} on.pick={show(value)}/>
  } else {
    <p class="empty">"There's nobody to preview until an editor lists a region."</p>
  }
}

view DayPicker(date: time.Date, on.pick: time.Date) {
  <div class="row" style.gap="0.25rem">
    <button
      class="icon ghost"
      aria-label="Previous day"
      on.click={on.pick(date.plus_days(-1) else date)}
    >
      <Icon name={icons.chevron_left}/>
    </button>
    <input type="date" aria-label="Date" value={date} on.change={on.pick(value)}/>
    <button
      class="icon ghost"
      aria-label="Next day"
      on.click={on.pick(date.plus_days(1) else date)}
    >
      <Icon name={icons.chevron_right}/>
    </button>
  </div>
}

view VisitorPicker(visitor: Visitor, listed: [Region], on.pick: Visitor) {
  <select
    aria-label="Region"
    value={visitor.region}
    on.change={on.pick(Visitor { ..visitor, region: value })}
  >
    for place in listed {
      <option value={place.id}>
        "{place.name}{if place.is_retired { " (retired)" } else { "" }}"
      </option>
    }
  </select>
  <div class="segmented" role="group" aria-label="Device">
    for device in Device.all {
      <button
        aria-pressed={device == visitor.device}
        on.click={on.pick(Visitor { ..visitor, device })}
      >
        {device.label}
      </button>
    }
  </div>
  <div class="segmented" role="group" aria-label="Customer">
    for customer in Customer.all {
      <button
        aria-pressed={customer == visitor.customer}
        on.click={on.pick(Visitor { ..visitor, customer })}
      >
        {customer.label}
      </button>
    }
  </div>
}

view Everyone(mix: Mix, listed: [Region], on.pick: Visitor) {
  live loads = Map.of(mix.everyone, load => (load.visitor, load.percent))
  live in_use = mix.everyone.filter(load => load.percent > 0).map(load => load.visitor.region)

  <div class="card stack">
    <h2>
      "How much is booked for every kind of visitor on {locale.date(mix.date, :month_and_day)}"
    </h2>
    <AudienceGrid
      label="Booked share"
      regions={listed.filter(it => not it.is_retired or @in_use.has(it.id))}
    >
      view square(visitor) {
        percent = @loads.get(visitor) else 0
        <button
          class="square plain heat-{heat(percent)}"
          aria-label="{wording.one_visitor(visitor, listed)}: {percent}% booked"
          aria-current={if visitor == mix.visitor { "true" }}
          on.click={on.pick(visitor)}
        >
          "{percent}%"
        </button>
      }
    </AudienceGrid>
  </div>
}
