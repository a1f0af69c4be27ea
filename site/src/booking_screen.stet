// Where a marketer requests the banner. The quote follows the request as it's typed.
import time
import ../../share/audience { Customer, Device, Segment }
import ../../share/period { Period, date_of }
import ../../share/region { Region, RegionId }
import ../../src/account { Me }
import ../../src/capacity { Percent }
import ../../src/regions
import ../../src/requests { Request }
import ./accept_offer { AcceptOffer }
import ./layout { Field, Shell }
import ./quote_panel { QuotePanel }
import ./segment_fields { SegmentFields }
import ./unbookable { FormOrReason, QuoteOrReason }

// A link can suggest the first day and the audience.
view BookingScreen(
  day: time.Date? = none,
  region: RegionId? = none,
  device: Device? = none,
  customer: Customer? = none,
) at "/book" in Shell {
  live me = await Server.account.me()
  live listed = await Server.regions.list()
  live open_ids = @listed.filter(it => not it.is_retired).map(it => it.id)

  <title>"Book the banner"</title>
  <header>
    <hgroup>
      <h1>"Book the banner"</h1>
      <p>"You only compete with campaigns that reach the same kind of visitor on the same day."</p>
    </hgroup>
  </header>
  <FormOrReason me={@me} listed={@listed}>
    <Planner
      me={@me}
      start={day else @me.today}
      suggested={Segment.everyone_in(@open_ids).narrowed(region, device, customer)}
      listed={@listed}
    />
  </FormOrReason>
}

view Planner(me: Me, start: time.Date, suggested: Segment, listed: [Region]) {
  var first: time.Date? = start
  var last: time.Date? = start.plus_days(6)
  var percent: Percent? = 25
  var segment = suggested

  fn move_to(days: Period) { (@first, @last) = (date_of(days.first), date_of(days.last)) }

  <div class="planner">
    <div class="card stack">
      <h2>"Your request"</h2>
      <div class="dates">
        <Field label="First day" type="date" min="{me.today}" value={edit @first}/>
        <Field label="Last day" type="date" min="{@first else me.today}" value={edit @last}/>
      </div>
      <ShareField percent={edit @percent}/>
      <SegmentFields segment={edit @segment} listed={listed}/>
    </div>
    if @first is some(first) and @last is some(last) and @percent is some(percent) {
      // A suggestion's button goes once it's pressed, so this takes the focus from it.
      <div id="answer" role="group" aria-label="What's on offer" tabindex="-1">
        <QuoteOrReason me={me} request={Request { first, last, percent, segment: @segment }}>
          view quoted(quote) {
            <QuotePanel
              quote={quote}
              listed={listed}
              on.lower={
                @percent = value
                Window.focus("answer")
              }
              on.move={
                move_to(value)
                Window.focus("answer")
              }
            >
              <AcceptOffer quote={quote} listed={listed}/>
            </QuotePanel>
          }
        </QuoteOrReason>
      </div>
    } else {
      <p class="empty">"Enter both dates, and a share from 1 to 100, to see what's free."</p>
    }
  </div>
}

view ShareField(edit percent: Percent?) {
  <div class="share">
    <label for="share">"Share of appearances"</label>
    <input
      type="range"
      aria-label="Share"
      min="1"
      max="100"
      value={Int(@percent else 1)}
      on.input={@percent = Percent.of(value)}
    />
    <span class="input">
      <input id="share" inputmode="numeric" value={edit @percent}/><span>"%"</span>
    </span>
  </div>
}
