// One visitor's mix, beside a sketch of the homepage on their device.
import locale
import ../../share/audience { Device }
import ../../share/banner { Banner }
import ../../share/region { Region }
import ../../share/wording
import ../../src/campaigns { Summary }
import ../../src/preview { Mix }
import ./parts { BannerArt, Swatch, date_range }

pub view MixView(mix: Mix, listed: [Region], may_book: Bool) {
  var chosen_id = ""
  live chosen: Summary? =
    mix.campaigns.first_where(it => it.id == @chosen_id) else mix.campaigns.first()

  <div class="columns">
    <div class="card stack">
      <hgroup>
        <h2>{wording.one_visitor(mix.visitor, listed)}</h2>
        <p>{locale.date(mix.date, :full)}</p>
      </hgroup>
      <MixBar campaigns={mix.campaigns}/>
      <ul class="list" aria-label="Mix">
        for it in mix.campaigns {
          <CampaignRow summary={it} is_shown={it.id == @chosen?.id} on.show={@chosen_id = it.id}/>
        }
        if mix.unbooked > 0 { <UnbookedRow mix={mix} may_book={may_book}/> }
      </ul>
    </div>
    <Homepage device={mix.visitor.device} shown={@chosen?.banner}/>
  </div>
}

view MixBar(campaigns: [Summary]) {
  <svg class="mix-bar" viewBox="0 0 100 1" preserveAspectRatio="none" aria-hidden="true">
    for i, it in campaigns {
      start = campaigns[..i].sum(earlier => earlier.percent)
      <rect x={start} width={it.percent} y="-1" height="3" fill={it.banner.color.fill}/>
    }
  </svg>
}

view CampaignRow(summary: Summary, is_shown: Bool, on.show) {
  <li>
    <div>
      <a class="named" href="/campaigns/{summary.id}">
        <Swatch color={summary.banner.color}/>{summary.banner.name}
      </a>
      <small>"{date_range(summary.first, summary.last)} · {summary.owner}"</small>
    </div>
    <button
      class="ghost small"
      aria-label="Show {summary.banner.name}"
      aria-pressed={is_shown}
      on.click={on.show()}
    >
      if is_shown { "Showing" } else { "Show" }
    </button>
    <strong>"{summary.percent}%"</strong>
  </li>
}

view UnbookedRow(mix: Mix, may_book: Bool) {
  live who = mix.visitor

  <li>
    <div>
      <span class="named">"Default banner"</span><small>"Not booked"</small>
    </div>
    if may_book {
      <a
        class="button small"
        href="/book?day={mix.date}&region={@who.region}&device={@who.device.name}&customer={@who.customer.name}"
      >
        "Book this visitor"
      </a>
    }
    <strong>"{mix.unbooked}%"</strong>
  </li>
}

view Homepage(device: Device, shown: Banner?) {
  <div class="stage">
    <div class="homepage on-{device.name}">
      <div class="masthead"><i></i><i></i><i></i><i></i></div>
      if shown is some(it) {
        <BannerArt headline={it.headline} color={it.color}/>
      } else {
        <div class="default-banner">"The default banner"</div>
      }
      <div class="tiles"><i></i><i></i><i></i></div>
    </div>
  </div>
}
