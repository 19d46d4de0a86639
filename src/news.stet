// Mail that tells a traveler to look at their bags. It has no names, contacts, descriptions or
// codes in it, since it may arrive after an introduction has been called off.
import error
import json { Json }
import smtp
import server/jobs
import server/mail
import server/rules
import server/saved_state { Tx }
import ./mail_settings { Mailer }
import ./state { database, MailPlace, State }

pub table Topic    | subject: Str {
  introduced       | "The desk has introduced you to another traveler"
  called_off       | "An introduction has been called off"
  asked_for_more   | "The desk needs more detail about a bag"
  returned         | "The bag that you took is back with its owner"
  closed           | "The desk has closed your report"
  handed_in        | "The desk has the bag that you handed in"
  ready_to_collect | "Your bag is at the luggage desk"
}

// `id` sorts after those of earlier notices. It's empty in one that an earlier release queued.
data Notice { report_id: Text, topic: Topic, id: Text = "" }
Notice is Json { is_saved = true }

data Outbox {}

Outbox is jobs.Queue {
  name = "news"
  Value = Notice
}

// The mail is queued in the change that it's about, so a crash can't lose one without the other.
pub fn tell(db: State, edit tx: Tx, report_id: Str, topic: Topic) {
  traveler_id = db.report(report_id).traveler_id else return
  notice = Notice { report_id, topic, id: tx.new_id() }
  Outbox {}.add(edit tx, traveler_id, notice)
}

// Runs until the server stops. If the mail settings are wrong, account_mail logs why.
pub fn send_all() {
  (mailer, site_url) = (mail_settings.mailer(), mail_settings.site_url()) catch _ { return }

  // A traveler's mails go one at a time, so that none is overtaken while it's on its way.
  options = jobs.Options { max_concurrent_per_owner: 1 }
  Outbox {}.run_calls(database, :one_peer, job => send(mailer, site_url, job), options: options)
}

fn send(mailer: Mailer, site_url: Href, job: jobs.Job<Notice>) {
  report = database.state().report(job.value.report_id)

  // This is tested here, since other news may have been waiting to go when the bag was handed in.
  if report.came_to_desk() and job.value.topic is not :handed_in | :returned | :closed { return }
  traveler_id = report.traveler_id else panic("only a traveler's report has news")
  traveler = database.members().get(traveler_id) else return
  address = smtp.Address.parse_international(traveler.name)
    else fail jobs.give_up(error.other("bad address"))

  about = "{report.bag.title().lower_ascii()} from {report.bag.flight}"
  message = smtp.Mail {
    sender: smtp.Mailbox { name: "I Have Your Suitcase", address: mailer.sender },
    to: [smtp.Mailbox { name: "", address }],
    subject: job.value.topic.subject,
    text: "{job.value.topic.subject}.\n\nThis is about the {about}. Sign in to see more:\n\n{site_url}\n",
  }

  // This is saved first, since a mail can arrive even if its try fails or the server crashes.
  if not database.change(rules.no_caller(), (db, _) => take_turn(edit db, job)) { return }

  with mail.Transport = mailer.relay {
    jobs.require_sent(mail.try_send(job.idempotency_key, message))
  }
}

// Returns false if a later mail about the report has been tried, so that this one has to be
// dropped.
fn take_turn(edit db: State, job: jobs.Job<Notice>) -> Bool {
  report_id = job.value.report_id
  place: MailPlace = (job.value.id, job.added_at)
  if db.latest_mail.get(report_id) is some(latest) and latest > place { return false }
  db.latest_mail.put(report_id, place)
  true
}
