// Shows the quote for a request: what's offered, what's oversold, and what else would fit.
import ../../share/period { Period }
import ../../share/region { Region }
import ../../share/wording
import ../../src/capacity { Percent }
import ../../src/quote { Quote }
import ./audience_grid { AudienceGrid, UnaskedSquare }
import ./parts { Swatch, date_range, period_text }

pub view QuotePanel(
  quote: Quote,
  listed: [Region],
  on.lower: Percent,
  on.move: Period,
  children: view(),
) {
  <h2 role="status">{verdict(quote)}</h2>
  children()
  <RoomGrid quote={quote} listed={listed}/>
  if not quote.refused.is_empty() {
    <div class="part stack">
      <h3 class="danger">"Oversold"</h3>
      <Clashes quote={quote} listed={listed}/>
      <OtherWays quote={quote} on.lower={on.lower(value)} on.move={on.move(value)}/>
    </div>
  }
}

fn verdict(quote: Quote) -> Text {
  if quote.refused.is_empty() { return "There's room for your whole audience" }
  if quote.offer.audience.is_empty() {
    if quote.second_offer is not none { return "There's room on only some of your days" }
    return "There's no room for any of this audience"
  }

  "There's room for {quote.offer.audience.size} of your {quote.rooms.size} kinds of visitor"
}

view RoomGrid(quote: Quote, listed: [Region]) {
  live free = Map.of(quote.rooms, room => (room.visitor, room.percent))
  live asked = listed.filter(it => quote.offer.request.segment.regions.has(it.id))

  <div>
    <AudienceGrid label="Free share" regions={@asked}>
      view square(visitor) {
        if @free.get(visitor) is some(percent) {
          is_refused = quote.refused.has(visitor)
          <span class="square" class.offered={not is_refused} class.refused={is_refused}>
            "{percent}%"
          </span>
        } else {
          <UnaskedSquare/>
        }
      }
    </AudienceGrid>
    <small class="muted">"Each square has the share that's still free on all of your days."</small>
  </div>
}

view Clashes(quote: Quote, listed: [Region]) {
  <ul class="phrases refused">
    for i, clash in quote.clashes key i {
      <li>
        <span>{wording.phrase(clash.segment, listed)}</span>
        <small>"Clashes on {clash.days.map(period_text).join("; ")}"</small>
      </li>
    }
  </ul>
  <span class="muted">"These campaigns already reach them on those days:"</span>
  <ul class="rivals">
    for rival in quote.rivals {
      <li>
        // A new tab leaves the request as it is.
        <a class="named" href="/campaigns/{rival.id}" target="_blank">
          <Swatch color={rival.banner.color}/>{rival.banner.name}
        </a>
        <small class="muted">
          "{rival.percent}% · {date_range(rival.first, rival.last)} · {rival.owner}"
        </small>
      </li>
    }
  </ul>
}

view OtherWays(quote: Quote, on.lower: Percent, on.move: Period) {
  live lower_share = Percent.of(quote.rooms.map(room => room.percent).min() else 0)

  if @lower_share is not none or quote.later_fit is not none {
    <div class="row">
      <span class="muted">"To reach everyone:"</span>
      if @lower_share is some(percent) {
        <button on.click={on.lower(percent)}>"Lower to {percent}%"</button>
      }
      if quote.later_fit is some(days) {
        <button on.click={on.move(days)}>"Move to {period_text(days)}"</button>
      }
    </div>
  }
}
