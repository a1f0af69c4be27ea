// Where a marketer requests the banner. The answer follows the request as it's typed.
import calls
import time
import ../../share/audience { Customer, Device, Segment }
import ../../share/period { Period, date_of }
import ../../share/region { Region, RegionId }
import ../../src/account
import ../../src/capacity { Percent }
import ../../src/quote
import ../../src/regions
import ../../src/requests { Request }
import ./accept_offer { AcceptOffer }
import ./layout { Field, Shell }
import ./quote_panel { QuotePanel }
import ./segment_fields { SegmentFields }

// A link can suggest the first day and the audience.
view BookingScreen(
  day: time.Date? = none,
  region: RegionId? = none,
  device: Device? = none,
  customer: Customer? = none,
) at "/book" in Shell {
  live me = await Server.account.me()
  live listed = await Server.regions.list()
  live open_ids = @listed.filter(it => not it.is_retired).map(it => it.id)
  live can_start = @me.may_book and not @open_ids.is_empty()

  // A request that has been started stays, so that its offer can come back.
  var has_started = false
  task keep_request {
    run while @can_start

    @has_started = true
  }

  <title>"Book the banner"</title>
  <header>
    <hgroup>
      <h1>"Book the banner"</h1>
      <p>"You only compete with campaigns that reach the same kind of visitor on the same day."</p>
    </hgroup>
  </header>
  if @can_start or @has_started {
    <Planner
      today={@me.today}
      may_book={@me.may_book}
      start={day else @me.today}
      suggested={Segment.everyone_in(@open_ids).narrowed(region, device, customer)}
      listed={@listed}
    />
  } else if not @me.may_book {
    <p class="empty">"Only marketers can book the banner. Ask an editor to make you one."</p>
  } else {
    <p class="empty">"An editor has to list a region before anyone can book."</p>
  }
}

view Planner(
  today: time.Date,
  may_book: Bool,
  start: time.Date,
  suggested: Segment,
  listed: [Region],
) {
  var first: time.Date? = start
  var last: time.Date? = start.plus_days(6)
  var percent: Percent? = 25
  var segment = suggested

  fn move_to(days: Period) { (@first, @last) = (date_of(days.first), date_of(days.last)) }

  <div class="planner">
    <div class="card stack">
      <h2>"Your request"</h2>
      <div class="dates">
        <Field label="First day" type="date" min="{today}" value={edit @first}/>
        <Field label="Last day" type="date" min="{@first else today}" value={edit @last}/>
      </div>
      <ShareField percent={edit @percent}/>
      <SegmentFields segment={edit @segment} listed={listed}/>
    </div>
    if @first is some(first) and @last is some(last) and @percent is some(percent) {
      // A suggestion's button goes once it's pressed, so this takes the focus from it.
      <div id="answer" role="group" aria-label="What's on offer" tabindex="-1">
        // The key makes it forget its last offer if they're made a viewer.
        <Answer
          key={may_book}
          request={Request { first, last, percent, segment: @segment }}
          listed={listed}
          on.lower={
            @percent = value
            Window.focus("answer")
          }
          on.move={
            move_to(value)
            Window.focus("answer")
          }
        />
      </div>
    } else {
      <p class="empty">"Enter both dates, and a share from 1 to 100, to see what's free."</p>
    }
  </div>
}

view ShareField(edit percent: Percent?) {
  <div class="share">
    <label for="share">"Share of appearances"</label>
    <input
      type="range"
      aria-label="Share"
      min="1"
      max="100"
      value={Int(@percent else 1)}
      on.input={@percent = Percent.of(value)}
    />
    <span class="input">
      <input id="share" inputmode="numeric" value={edit @percent}/><span>"%"</span>
    </span>
  </div>
}

// The last answer stays, dimmed and out of reach, until the one for this request has come.
view Answer(request: Request, listed: [Region], on.lower: Percent, on.move: Period) {
  live latest = Server.quote.for_request(request)
  live shown = calls.keep_previous(@latest)

  if @latest.failure is some(problem) {
    <p class="alert warning" role="status">{problem.message}</p>
  } else if @shown.value is some(:unbookable(reason)) {
    <p class="alert warning" class.stale={@shown.is_stale} role="status">{reason}</p>
  } else if @shown.value is some(:quoted(answer)) {
    <div class="card stack" class.stale={@shown.is_stale} inert={@shown.is_stale}>
      <QuotePanel
        answer={answer}
        listed={listed}
        on.lower={on.lower(value)}
        on.move={on.move(value)}
      >
        <AcceptOffer answer={answer} listed={listed}/>
      </QuotePanel>
    </div>
  } else {
    <p class="empty">"Checking the calendar…"</p>
  }
}
