// Tells an owner when an editor cancels their campaign, since they may not be looking at it.
import error
import json { Json }
import smtp
import server/backend { Tx }
import server/jobs
import server/mail
import ./campaign { Campaign }
import ./mail_settings { Mailer }
import ./state { database }

data Notice { owner_id: Text, campaign_id: Text, campaign: Text, editor: Text, reason: Text }

Notice is Json { is_saved = true }

data Notices {}

Notices is jobs.Queue {
  name = "cancellations"
  Value = Notice
}

// The mail is saved with the cancellation, so a crash can't lose one and keep the other.
pub fn add(edit tx: Tx, canceled: Campaign, editor: Str, reason: Str) {
  (owner_id, campaign_id) = (canceled.owner_id, canceled.id)
  notice = Notice { owner_id, campaign_id, campaign: canceled.banner.name, editor, reason }
  Notices {}.add(edit tx, owner_id, notice)
}

// Sends them until the server stops. If it has no mail settings, they wait for a start that does.
pub fn send_all() {
  (mailer, site_url) = (mail_settings.mailer(), mail_settings.site_url()) catch _ { return }
  Notices {}.run_calls(database, :one_peer, job => send(mailer, site_url, job))
}

fn send(mailer: Mailer, site_url: Href, job: jobs.Job<Notice>) {
  owner = database.members().get(job.value.owner_id) else return
  if owner.disabled { return }  // They've left, so they may no longer hear about campaigns.
  address = smtp.Address.parse_international(owner.name)
    else fail jobs.give_up(error.other("the owner's address can't be mailed"))

  message = smtp.Mail {
    sender: smtp.Mailbox { name: "", address: mailer.sender },
    to: [smtp.Mailbox { name: "", address }],
    subject: "Your banner campaign has been canceled",
    text: text_of(job.value, site_url),
  }

  jobs.require_sent(mail.try_send_smtp(mailer.relay, job.idempotency_key, message))
}

fn text_of(notice: Notice, site_url: Href) -> Text {
  link: Href = "{site_url}/campaigns/{notice.campaign_id}"
  var text: Text = "{notice.editor} has canceled your campaign, {notice.campaign}.\n\n"
  if not notice.reason.is_blank() { text.add("Their reason: {notice.reason}\n\n") }
  "{text}{link}\n"
}
