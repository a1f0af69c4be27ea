// Shows the answer to a request: what's offered, what's oversold, and what else would fit.
import ../../share/period { Period }
import ../../share/region { Region }
import ../../share/wording
import ../../src/capacity { Percent }
import ../../src/quote { Quote }
import ./audience_grid { AudienceGrid, UnaskedSquare }
import ./parts { Swatch, date_range, period_text }

pub view QuotePanel(
  answer: Quote,
  listed: [Region],
  on.lower: Percent,
  on.move: Period,
  children: view(),
) {
  <h2 role="status">{verdict(answer)}</h2>
  children()
  <RoomGrid answer={answer} listed={listed}/>
  if not answer.refused.is_empty() {
    <div class="part stack">
      <h3 class="danger">"Oversold"</h3>
      <Clashes answer={answer} listed={listed}/>
      <OtherWays answer={answer} on.lower={on.lower(value)} on.move={on.move(value)}/>
    </div>
  }
}

fn verdict(answer: Quote) -> Text {
  if answer.refused.is_empty() { return "There's room for your whole audience" }
  if answer.offer.audience.is_empty() {
    if answer.second_offer is not none { return "There's room on only some of your days" }
    return "There's no room for any of this audience"
  }

  "There's room for {answer.offer.audience.size} of your {answer.rooms.size} kinds of visitor"
}

view RoomGrid(answer: Quote, listed: [Region]) {
  live free = Map.of(answer.rooms, room => (room.visitor, room.percent))
  live asked = listed.filter(it => answer.offer.request.segment.regions.has(it.id))

  <div>
    <AudienceGrid label="Free share" regions={@asked}>
      view square(visitor) {
        if @free.get(visitor) is some(percent) {
          is_refused = answer.refused.has(visitor)
          <span class="square" class.offered={not is_refused} class.refused={is_refused}>
            "{percent}%"
          </span>
        } else {
          <UnaskedSquare/>
        }
      }
    </AudienceGrid>
    <small class="muted">"Each square has the share that's still free on all of your days."</small>
  </div>
}

view Clashes(answer: Quote, listed: [Region]) {
  <ul class="phrases refused">
    for i, clash in answer.clashes key i {
      <li>
        <span>{wording.phrase(clash.segment, listed)}</span>
        <small>"Clashes on {clash.days.map(period_text).join("; ")}"</small>
      </li>
    }
  </ul>
  <span class="muted">"These campaigns already reach them on those days:"</span>
  <ul class="rivals">
    for rival in answer.rivals {
      <li>
        // A new tab leaves the request as it is.
        <a class="named" href="/campaigns/{rival.id}" target="_blank">
          <Swatch color={rival.banner.color}/>{rival.banner.name}
        </a>
        <small class="muted">
          "{rival.percent}% · {date_range(rival.first, rival.last)} · {rival.owner}"
        </small>
      </li>
    }
  </ul>
}

view OtherWays(answer: Quote, on.lower: Percent, on.move: Period) {
  live lower_share = Percent.of(answer.rooms.map(room => room.percent).min() else 0)

  if @lower_share is not none or answer.later_fit is not none {
    <div class="row">
      <span class="muted">"To reach everyone:"</span>
      if @lower_share is some(percent) {
        <button on.click={on.lower(percent)}>"Lower to {percent}%"</button>
      }
      if answer.later_fit is some(days) {
        <button on.click={on.move(days)}>"Move to {period_text(days)}"</button>
      }
    </div>
  }
}
