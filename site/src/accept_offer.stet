// The last step of booking, in which a marketer names their campaign and accepts an offer.
import calls { Seen }
import editing { Draft }
import router
import widgets/dialog
import widgets/toasts
import ../../share/banner { Banner, Color }
import ../../share/region { Region }
import ../../share/wording
import ../../src/quote { Quote }
import ../../src/requests { Offer }
import ./banner_fields { BannerFields }
import ./parts { date_range }

pub view AcceptOffer(answer: Quote, listed: [Region]) {
  var is_open = false

  if not answer.offer.audience.is_empty() {
    <button class="primary" on.click={@is_open = true}>
      if answer.refused.is_empty() { "Book this audience" } else { "Book the smaller audience" }
    </button>
  }
  if @is_open {
    <OfferDialog latest={answer.offer} listed={listed} on.close={@is_open = false}/>
  }
}

// `latest` follows other people's bookings, but what's sent is the offer that the marketer has
// read.
view OfferDialog(latest: Offer, listed: [Region], on.close) {
  var agreed = latest
  var is_booked = false

  // Campaigns are easier to tell apart if they don't all start with the same color.
  var first_color = Color.all[Random.below(Color.all.size)]
  var draft = Draft<Banner>.blank().preset((edit new) => new.color.set(@first_color))

  action book(banner: Banner) {
    skip if running

    // allow(unchecked-edit): No refresh changes `agreed`, and only the marketer's own press does.
    id = await Server.requests.book(Seen.of(@agreed), banner)
    @is_booked = true
    toasts.show("{banner.name} is booked.", kind: :success)
    router.push("/campaigns/{id}")
  }

  // The marketer's own booking changes the offer too, and that needs no warning.
  live has_changed = @agreed != latest and not book.running and not @is_booked

  <dialog.AlertDialog aria-label="Name your campaign" on.close={on.close()}>
    <form edits={edit @draft} key={1} on.submit={book(form)}>
      <h2>"Name your campaign"</h2>
      <BannerFields draft={edit @draft}/>
      if not @has_changed {
        <Terms offer={@agreed} listed={listed}/>
      } else if latest.audience.is_empty() {
        <p class="alert danger" role="alert">
          "The rest of this audience has just been booked. Go back to see by whom."
        </p>
      } else {
        <p class="alert warning" role="alert">"What's free has just changed."</p>
        <button type="button" on.click={@agreed = latest}>"Show the new offer"</button>
      }
      <footer>
        <button type="button" on.click={on.close()}>"Back"</button>
        <button class="primary" disabled={@has_changed or @is_booked}>"Book it"</button>
      </footer>
    </form>
  </dialog.AlertDialog>
}

view Terms(offer: Offer, listed: [Region]) {
  live request = offer.request

  <strong>"{@request.percent}% of appearances, {date_range(@request.first, @request.last)}"</strong>
  <ul class="phrases offered">
    for phrase in wording.describe(offer.audience, listed) { <li>{phrase}</li> }
  </ul>
}
