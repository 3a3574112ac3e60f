// Tells the voters that a proposal has opened, so that nobody has to keep checking. The
// mail comes from the nonprofit, so it has no words that a member wrote.
import error
import json { Json }
import smtp
import server/backend { Tx }
import server/jobs
import server/mail
import ./mail_settings
import ./state { database }

data Notice { number: Int, voter_id: Text }
Notice is Json { is_saved = true }

data Notices {}

Notices is jobs.Queue {
  name = "vote_notices"
  Value = Notice
}

// Call this in the change that opens the proposal, so that a crash can't lose the mail.
pub fn announce(edit tx: Tx, number: Int, voter_ids: [Text]) {
  for voter_id in voter_ids {
    Notices {}.add(edit tx, "council", Notice { number, voter_id })
  }
}

// Sends the mail until the server stops.
pub fn send_all() { Notices {}.run_calls(database, :one_peer, send) }

// If this fails, it's called again later, by when the vote may have ended or the voter left.
fn send(job: jobs.Job<Notice>) {
  Notice { number, voter_id } = job.value
  saved = database.state().proposals.get(number) else return
  voter = database.members().get(voter_id) else return
  if saved.ending is not none or not database.state().is_seated(voter_id) { return }

  mailer = mail_settings.mailer()
  address =
    smtp.Address.parse_international(voter.name) else fail jobs.give_up(error.other("bad address"))
  link: Href = "{mail_settings.site_url()}/proposals/{number}"
  amount = saved.opening.terms.amount
  message = smtp.Mail {
    sender: smtp.Mailbox { name: "", address: mailer.sender },
    to: [smtp.Mailbox { name: "", address }],
    subject: "Proposal {number} needs your vote",
    text: "A vote has opened on spending ${amount}.\n\nRead the proposal and vote at {link}\n",
  }

  jobs.require_sent(mail.try_send_smtp(mailer.relay, job.idempotency_key, message))
}
