// What the Book screen shows when nothing can be booked. Before a request has been started, the
// reason takes the place of the form. After that it only takes the place of the quote, so that the
// request is still there if it can be booked again.
import calls
import ../../share/refusals { only_marketers_book }
import ../../share/region { Region }
import ../../src/account { Me }
import ../../src/quote { Answer, Quote }
import ../../src/requests { Request }

// Draws the form from the first moment at which a request could be started, and then keeps it.
pub view FormOrReason(me: Me, listed: [Region], children: view()) {
  live obstacle = obstacle_to_starting(me.may_book, listed.any(it => not it.is_retired))
  var has_started = false
  task start {
    run while @obstacle is none

    @has_started = true
  }

  if @obstacle is some(reason) and not @has_started {
    <p class="empty">{reason}</p>
  } else {
    children()
  }
}

table obstacle_to_starting(may_book: Bool, has_open_region: Bool) -> Str? {
  false | _     => only_marketers_book
  true  | false => "An editor has to list a region before anyone can book."
  true  | true  => none
}

// Draws the server's quote for a request with `quoted`, or else its reason for giving none.
pub view QuoteOrReason(me: Me, request: Request, quoted: view(Quote)) {
  // A viewer's query fails, which would leave their last quote to come back at their next edit. So
  // this starts over when they gain or lose the right to book.
  <LatestAnswer key={me.may_book} request={request} quoted={quoted}/>
}

// The last answer stays, dimmed and out of reach, until the one for this request has come.
view LatestAnswer(request: Request, quoted: view(Quote)) {
  live latest = Server.quote.for_request(request)
  live kept = calls.keep_previous(@latest)
  live is_stale = @kept.is_stale and @latest.failure is none
  live answer: Answer? = if @latest.failure is some(problem) {
    :unbookable(problem.message)
  } else {
    @kept.value
  }

  match @answer {
    none => <p class="empty">"Checking the calendar…"</p>
    some(:unbookable(reason)) => <p class="alert warning" class.stale={@is_stale} role="status">
      {reason}
    </p>
    some(:quoted(quote)) => <div class="card stack" class.stale={@is_stale} inert={@is_stale}>
      quoted(quote)
    </div>
  }
}
