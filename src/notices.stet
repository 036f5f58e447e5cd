// Mail about a deal or a handover, since a site manager is seldom at a desk. It never quotes what a
// manager wrote.
import error
import json { Json }
import printf
import smtp
import server/backend { Tx }
import server/jobs
import server/mail
import server/members
import ./mail_settings { Mailer }
import ./site { Site }
import ./state { database, State }

pub table News     | subject: Str                  | sentence: Str {
  offered          | "You have an offer"           | "There's an offer for you to answer."
  accepted         | "Your offer was accepted"     | "Your offer was accepted, and its loads are booked."
  declined         | "Your offer was declined"     | "Your offer was declined."
  withdrawn        | "An offer was withdrawn"      | "The offer that you had was withdrawn."
  called_off       | "A deal was called off"       | "The other manager has called off its loads from tomorrow."
  message          | "You have a message"          | "The other manager has written to you."
  not_approved     | "An approval was withdrawn"   | "A consultant has withdrawn the approval for this soil. No more of it may be moved."
  change_proposed  | "You have a change to answer" | "The other manager has proposed a change to this deal's loads. The deal stands as it is until you accept."
  change_accepted  | "Your change was accepted"    | "Your change was accepted, and the deal now has its figures."
  change_declined  | "Your change was declined"    | "Your change was declined, and the deal stands as it was."
  change_withdrawn | "A change was withdrawn"      | "The change that you had was withdrawn, and the deal stands as it was."
}

type Topic = deal | site

Topic is Json

// The mail links to the deal or the site that has this `id`.
data Notice { user_id: Text, topic: Topic = :deal, id: Text, subject: Text, text: Text }

// Mail that was waiting before there were handovers has only a "deal_id".
Notice is Json {
  is_saved = true
  id as "deal_id"
}

data Notices {}

Notices is jobs.Queue {
  name = "notices"
  Value = Notice
}

// Tells each of a deal's managers, unless the move is their own. The mail is saved in the same
// write as the move, so it's sent if and only if that is saved.
pub fn tell_managers(db: State, edit tx: Tx, deal_id: Str, news: News) {
  deal = db.deals.get(deal_id) else panic("there's only news of a saved deal")
  (dig, fill) = (db.saved_site(deal.dig_id), db.saved_site(deal.fill_id))

  // A line break in a site's name would let its manager write a paragraph of the mail.
  route = printf.replace_control_chars("{dig.soil.label} from {dig.name} to {fill.name}")
  text: Text = "{route}\n\n{news.sentence}"
  for user_id in [dig.manager_id, fill.manager_id] {
    if user_id != tx.user_id {
      Notices {}.add(edit tx, user_id, Notice { user_id, id: deal_id, subject: news.subject, text })
    }
  }
}

// `site` is as it was before the handover.
pub fn tell_of_handover(edit tx: Tx, site_id: Str, site: Site, new_manager_id: Str) {
  name = printf.replace_control_chars(site.name)
  Notices {}.add(edit tx, new_manager_id, Notice {
    user_id: new_manager_id,
    topic: :site,
    id: site_id,
    subject: "A site was handed to you",
    text: "{name}\n\nA consultant has handed this site to you, with its deals and any open offers or changes.",
  })

  Notices {}.add(edit tx, site.manager_id, Notice {
    user_id: site.manager_id,
    topic: :site,
    id: site_id,
    subject: "Your site was handed over",
    text: "{name}\n\nA consultant has handed this site to another manager, who takes over its deals.",
  })
}

// Sends the mail until the server stops. account_mail logs what's wrong with the settings.
pub fn send_all() {
  (mailer, site_url) = (mail_settings.mailer(), mail_settings.site_url()) catch _ { return }
  Notices {}.run_calls(database, :one_peer, job => send(mailer, site_url, job))
}

fn send(mailer: Mailer, site_url: Href, job: jobs.Job<Notice>) {
  claim before mail.try_send_smtp {
    last members.Members.get(_, job.value.user_id) returned some(found) and not found.disabled
  }

  notice = job.value
  member = database.members().get(notice.user_id) else return
  if member.disabled { return }
  address =
    smtp.Address.parse_international(member.name) else fail jobs.give_up(error.other("bad address"))
  link: Href = match notice.topic {
    :deal => "{site_url}/deals/{notice.id}"
    :site => "{site_url}/sites/{notice.id}"
  }

  email = smtp.Mail {
    sender: smtp.Mailbox { name: "Dirt Wanted, Dirt Available", address: mailer.sender },
    to: [smtp.Mailbox { name: "", address }],
    subject: notice.subject,
    text: "{notice.text}\n\n{link}\n",
  }

  jobs.require_sent(mail.try_send_smtp(mailer.relay, job.idempotency_key, email))
}
