// One campaign: its banner, who it reaches, and its gaps.
import calls
import locale
import time
import ../../share/audience { regions_of }
import ../../share/region { Region }
import ../../share/wording
import ../../src/campaigns { Details }
import ../../src/regions
import ./audience_grid { AudienceGrid, UnaskedSquare }
import ./campaign_dialogs { CancelDialog, RewordDialog, WithdrawDialog }
import ./free_gaps { FreeGaps }
import ./layout { Shell }
import ./parts { BannerArt, StatusBadge, VisitorDayList }

view CampaignScreen(id: Text) at "/campaigns/{id}" in Shell {
  live details = await Server.campaigns.details(id)
  live listed = await Server.regions.list()
  live summary = @details.summary

  <title>{@summary.banner.name}</title>
  <header>
    <hgroup>
      <h1>{@summary.banner.name}</h1>
      <p><StatusBadge status={@summary.status}/>" Booked by {@summary.owner}"</p>
    </hgroup>
    if @details.may_change { <Actions details={@details} listed={@listed}/> }
  </header>
  if @details.canceled is some(canceled) {
    <p class="alert danger">
      "{canceled.by} canceled this on {locale.date(canceled.date)}."
      if not canceled.reason.is_blank() { " “{canceled.reason}”" }
    </p>
  }
  if not @details.withdrawn.is_empty() {
    <p class="alert" role="status">
      "Withdrawn from {wording.names_of(@listed.filter(it => @details.withdrawn.has(it.id)))}"
    </p>
  }
  <BannerArt headline={@summary.banner.headline} color={@summary.banner.color}/>
  <dl class="stats">
    <div><dt>"Share of appearances"</dt><dd>"{@summary.percent}%"</dd></div>
    <div><dt>"First day"</dt><dd>{locale.date(@summary.first)}</dd></div>
    <div><dt>"Last day"</dt><dd>{locale.date(@summary.last)}</dd></div>
    days = time.days_between(@summary.first, @summary.last) + 1
    <div><dt>"Booked for"</dt><dd>{days.with_noun("day", "days")}</dd></div>
  </dl>

  // This takes the focus when the button that fills the gaps goes.
  <div class="stack" tabindex="-1">
    if @summary.status is :upcoming | :running and not @details.gaps.is_empty() {
      <FreeGaps details={@details} listed={@listed}/>
    }
    <Reach details={@details} listed={@listed}/>
  </div>
}

view Actions(details: Details, listed: [Region]) {
  live summary = details.summary
  live decision = calls.deciding_on(@summary.banner)
  var is_rewording = false
  var is_withdrawing = false
  var is_canceling = false

  <div class="row">
    <button on.click={@is_rewording = true}>"Edit wording"</button>
    if details.may_withdraw {
      <button on.click={@is_withdrawing = true}>"Withdraw from a region"</button>
    }
    <button on.click={@is_canceling = true}>"Cancel campaign"</button>
  </div>
  if @is_rewording {
    <RewordDialog summary={@summary} on.close={@is_rewording = false}/>
  }
  if @is_withdrawing {
    <WithdrawDialog
      summary={@summary}
      choices={remaining_regions(details, listed)}
      on.close={@is_withdrawing = false}
    />
  }
  if @is_canceling {
    <CancelDialog summary={@summary} seen={@decision.seen} on.close={@is_canceling = false}/>
  }
}

// The regions that were asked for, and haven't been withdrawn.
fn remaining_regions(details: Details, listed: [Region]) -> List<Region> {
  ids = regions_of(details.audience) + regions_of(details.refused)
  listed.filter(it => ids.has(it.id))
}

view Reach(details: Details, listed: [Region]) {
  <div class="card columns">
    <div class="stack">
      <h2>"Audience"</h2>
      <ul class="phrases offered">
        for phrase in wording.describe(details.audience, listed) { <li>{phrase}</li> }
      </ul>
      if details.summary.misses_days {
        <small class="muted">"Some of them miss days. The grid marks those with *."</small>
      }
      if not details.gaps.is_empty() {
        <h3>"Gaps: requested, but not booked"</h3>
        <VisitorDayList class="phrases gaps" days={details.gaps} listed={listed}/>
      }
    </div>
    <div class="wide">
      <AudienceGrid label="Audience" regions={remaining_regions(details, listed)}>
        view square(visitor) {
          if details.audience.has(visitor) {
            mark = if details.gaps.days_of(visitor) is none { "" } else { "*" }
            <span class="square offered">"{details.summary.percent}%{mark}"</span>
          } else if details.refused.has(visitor) {
            <span class="square refused" role="img" aria-label="Oversold">"✕"</span>
          } else {
            <UnaskedSquare/>
          }
        }
      </AudienceGrid>
    </div>
  </div>
}
