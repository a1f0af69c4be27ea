// The gaps in a campaign that now have room, and its owner's button to fill them.
import calls
import widgets/toasts
import ../../share/region { Region }
import ../../src/campaigns { Details }
import ../../src/gaps
import ./parts { VisitorDayList }

pub view FreeGaps(details: Details, listed: [Region]) {
  live decision = calls.deciding_on(details.free_gaps)
  live count = details.free_gaps.count()

  <div class="card stack">
    if @count == 0 {
      <h2>"No gaps can be filled now"</h2>
      <p class="muted">
        "None has room for {details.summary.percent}% from today on, outside retired regions."
      </p>
    } else {
      <div class="row">
        <h2>"{@count.with_noun("visitor-day")} to fill"</h2>
        if details.may_fill {
          <button
            class="primary end"
            on.click={
              await Server.gaps.fill(details.summary.id, @decision.seen)
              toasts.show("Those gaps are filled.", kind: :success)
            }
          >
            "Fill these gaps"
          </button>
        }
      </div>
      <p class="muted">
        "These gaps now have room for {details.summary.percent}%. "
        "Until the campaign's owner fills them, any marketer can book that room."
      </p>
      <VisitorDayList class="phrases free" days={details.free_gaps} listed={listed}/>
    }
  </div>
}
