// The last step of booking, in which a marketer chooses an offer and names their campaign.
import calls { Seen }
import editing { Draft }
import router
import time
import widgets/dialog
import widgets/toasts
import ../../share/banner { Banner, Color }
import ../../share/offer_kind { OfferKind }
import ../../share/region { Region }
import ../../share/wording
import ../../src/quote { Quote }
import ../../src/requests { Offer }
import ./banner_fields { BannerFields }
import ./parts { VisitorDayList, date_range }

pub view AcceptOffer(quote: Quote, listed: [Region]) {
  var chosen: OfferKind? = none
  live has_first = not quote.offer.audience.is_empty()

  if @has_first or quote.second_offer is not none {
    <div class="offers">
      if @has_first {
        <div class="offer stack">
          <h3 class="success">"Yours to book at {quote.offer.request.percent}%"</h3>
          <Coverage offer={quote.offer} listed={listed}/>
          <div>
            <button class="primary" on.click={@chosen = :every_day}>
              if quote.refused.is_empty() {
                "Book this audience"
              } else {
                "Book the smaller audience"
              }
            </button>
          </div>
        </div>
      }
      if quote.second_offer is some(second) {
        <div class="offer stack">
          <h3 class="success">"Wherever {second.request.percent}% fits"</h3>
          <Coverage offer={second} listed={listed}/>
          <div>
            <button class.primary={not @has_first} on.click={@chosen = :around_clashes}>
              "Book around the clashes"
            </button>
          </div>
        </div>
      }
    </div>
  }
  if @chosen is some(chosen) {
    // If the second offer has gone, the first has every visitor-day that fits.
    latest = if chosen is :around_clashes {
      quote.second_offer else quote.offer
    } else {
      quote.offer
    }
    <OfferDialog latest={latest} listed={listed} on.close={@chosen = none}/>
  }
}

// `latest` follows other people's bookings, but what's sent is the offer that the marketer has
// read.
view OfferDialog(latest: Offer, listed: [Region], on.close) {
  var agreed = latest
  var is_booked = false

  // Campaigns are easier to tell apart if they don't all start with the same color.
  var first_color = Color.all[Random.below(Color.all.size)]
  var draft = Draft<Banner>.blank().preset((edit new) => new.color.set(@first_color))

  action book(banner: Banner) {
    skip if running

    // allow(unchecked-edit): No refresh changes `agreed`, and only the marketer's own press does.
    id = await Server.requests.book(Seen.of(@agreed), banner)
    @is_booked = true
    toasts.show("{banner.name} is booked.", kind: :success)
    router.push("/campaigns/{id}")
  }

  // The marketer's own booking changes the offer too, and that needs no warning.
  live has_changed = @agreed != latest and not book.running and not @is_booked

  <dialog.AlertDialog aria-label="Name your campaign" on.close={on.close()}>
    <form edits={edit @draft} key={1} on.submit={book(form)}>
      <h2>"Name your campaign"</h2>
      <BannerFields draft={edit @draft}/>
      if not @has_changed {
        <Terms offer={@agreed} listed={listed}/>
      } else if latest.audience.is_empty() {
        <p class="alert danger" role="alert">
          "The rest of this audience has just been booked. Go back to see by whom."
        </p>
      } else {
        <p class="alert warning" role="alert">"What's free has just changed."</p>
        <p>"The new offer gives {tally(latest)}."</p>
        <button type="button" on.click={@agreed = latest}>"Show the new offer"</button>
      }
      <footer>
        <button type="button" on.click={on.close()}>"Back"</button>
        <button class="primary" disabled={@has_changed or @is_booked}>"Book it"</button>
      </footer>
    </form>
  </dialog.AlertDialog>
}

view Terms(offer: Offer, listed: [Region]) {
  live request = offer.request

  <strong>"{@request.percent}% of appearances, {date_range(@request.first, @request.last)}"</strong>
  <Coverage offer={offer} listed={listed}/>
}

// How much of its request an offer gives, and to whom.
view Coverage(offer: Offer, listed: [Region]) {
  <span class="tally" data-tip="A visitor-day is one kind of visitor on one day.">
    {tally(offer)}
  </span>
  if offer.left_out is some(left_out) {
    <span class="muted">"All that you asked for, except:"</span>
    <VisitorDayList class="phrases gaps" days={left_out} listed={listed}/>
  } else {
    <ul class="phrases offered">
      for phrase in wording.describe(offer.audience, listed) { <li>{phrase}</li> }
    </ul>
  }
}

fn tally(offer: Offer) -> Text {
  days = time.days_between(offer.request.first, offer.request.last) + 1
  asked = offer.request.segment.audience().size * days
  given = if offer.left_out is some(left_out) {
    asked - left_out.count()
  } else {
    offer.audience.size * days
  }

  "{given.with_commas()} of {asked.with_noun("visitor-day")}"
}
