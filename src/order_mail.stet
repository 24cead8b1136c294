// Emails a customer their new order, and any news of it that they shouldn't have to look for.
import error
import json { Json }
import smtp
import server/backend { Tx }
import server/jobs
import server/mail
import ./mail_settings { Mailer }
import ./order { Event }
import ./state { database }

data Notice { customer_id: Text, order: Int, news: Text }

Notice is Json { is_saved = true }

data Notices {}

Notices is jobs.Queue {
  name = "order-notices"
  Value = Notice
}

pub fn notify(edit tx: Tx, customer_id: Str, order: Int, event: Event) {
  happening = event.happening
  if happening.is_setback() or happening is :shifted(:accepted, _) | :sent(_, _) {
    tell(edit tx, customer_id, order, happening.describe(event.mentions))
  }
}

// The job is saved with the change that it tells of, so a crash can't lose it.
pub fn tell(edit tx: Tx, customer_id: Str, order: Int, take news: Text) {
  // Jobs are retried in any order, and old news that came last would be taken for how things stand.
  // So an order has one job at most, which takes over whatever hasn't been sent yet.
  owner: Text = "{order}"

  // A job that another release saved may be unreadable, and is then left alone.
  if (Notices {}.first_for(tx, owner) catch _ { none }) is some(unsent) {
    news.add("\nBefore that: {unsent.value.news}")
    Notices {}.cancel(edit tx, unsent)
  }

  Notices {}.add(edit tx, owner, Notice { customer_id, order, news })
}

// Runs until the server stops. If the settings are wrong, account_mail logs why, and the notices
// wait.
pub fn send_notices() {
  (mailer, site_url) = (mail_settings.mailer(), mail_settings.site_url()) catch _ { return }

  // A job that has been taken over may still be on its way, and mustn't be overtaken.
  options = jobs.Options { max_concurrent_per_owner: 1 }
  Notices {}.run_calls(database, :one_peer, job => send(mailer, site_url, job), options: options)
}

fn send(mailer: Mailer, site_url: Href, job: jobs.Job<Notice>) {
  Notice { customer_id, order, news } = job.value
  customer = database.members().get(customer_id) else return
  address = smtp.Address.parse_international(customer.name)
    else fail jobs.give_up(error.other("bad address"))

  link: Href = "{site_url}/orders/{order}"
  message = smtp.Mail {
    sender: smtp.Mailbox { name: "Casts Left in the Mold", address: mailer.sender },
    to: [smtp.Mailbox { name: "", address }],
    subject: "News of your order {order}",
    text: "{news}\n\nSee where it stands at {link}\n",
  }

  jobs.require_sent(mail.try_send_smtp(mailer.relay, job.idempotency_key, message))
}
