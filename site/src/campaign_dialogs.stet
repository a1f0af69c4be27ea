// The dialogs in which an owner or an editor changes a campaign.
import calls { Seen }
import editing { Draft }
import widgets/dialog
import ../../share/banner { Banner }
import ../../share/region { Region }
import ../../src/campaigns { Summary }
import ../../src/withdrawals
import ./banner_fields { BannerFields }
import ./layout { Field }

pub view RewordDialog(summary: Summary, on.close) {
  var draft = Draft.of(summary.banner)

  <dialog.Dialog aria-label="Wording" on.close={on.close()}>
    <form
      edits={edit @draft}
      key={summary.id}
      on.submit={
        await Server.campaigns.reword(summary.id, form)
        on.close()
      }
    >
      <h2>"Edit the wording"</h2>
      <BannerFields draft={edit @draft}/>
      <small class="muted">
        "For other dates, another share or another audience, cancel and book again."
      </small>
      <footer>
        <button type="button" on.click={on.close()}>"Close"</button>
        <button class="primary">"Save"</button>
      </footer>
    </form>
  </dialog.Dialog>
}

pub view WithdrawDialog(summary: Summary, choices: [Region], on.close) {
  <dialog.AlertDialog aria-label="Withdraw this campaign from a region?" on.close={on.close()}>
    <form
      on.submit={
        await Server.withdrawals.withdraw(summary.id, form)
        await on.close()
      }
    >
      <h2>"Withdraw {summary.banner.name} from a region?"</h2>
      <div>
        <label>
          "Region"
          <select name="region" required>
            <option value="">"Choose a region"</option>
            for place in choices { <option value={place.id}>{place.name}</option> }
          </select>
        </label>
      </div>
      <p>
        if summary.status is :running { "It comes off the homepage there today. " }
        "Anyone can then book its share in that region, and this can't be undone."
      </p>
      <footer>
        <button type="button" on.click={on.close()}>"Keep it"</button>
        <button class="danger">"Yes, withdraw it"</button>
      </footer>
    </form>
  </dialog.AlertDialog>
}

pub view CancelDialog(summary: Summary, seen: Seen<Banner>, on.close) {
  <dialog.AlertDialog aria-label="Cancel this campaign?" on.close={on.close()}>
    <form on.submit={await Server.campaigns.cancel(summary.id, seen, form)}>
      <h2>"Cancel {summary.banner.name}?"</h2>
      <p>
        if summary.status is :running { "It comes off the homepage today. " }
        "Anyone can then book its share, and this can't be undone."
      </p>
      <Field label="Reason (optional)" name="reason" autocomplete="off"/>
      <footer>
        <button type="button" on.click={on.close()}>"Keep it"</button>
        <button class="danger">"Yes, cancel it"</button>
      </footer>
    </form>
  </dialog.AlertDialog>
}
