// Sends a manager a mail about a season, from a queue's job.
import error
import smtp
import server/jobs
import server/mail
import ./mail_settings { Mailer }
import ./state { database }

// A refusal may only mean a full mailbox, so a mail is tried for as long as it's true.
pub const keep_trying: jobs.Options = jobs.Options { give_up: :not_ever }

pub data Letter { manager_id: Text, season_id: Text, subject: Text, text: Text }

// Sends nothing to someone who is disabled, or who hasn't accepted their invitation.
pub fn send(mailer: Mailer, site_url: Href, letter: Letter) {
  member = database.members().get(letter.manager_id) else return
  if member.disabled or member.invited { return }

  link: Href = "{site_url}/seasons/{letter.season_id}"
  address =
    smtp.Address.parse_international(member.name) else fail jobs.give_up(error.other("bad address"))
  message = smtp.Mail {
    sender: smtp.Mailbox { name: "Fruit Left to Promise", address: mailer.sender },
    to: [smtp.Mailbox { name: "", address }],
    subject: letter.subject,
    text: "{letter.text}\n\n{link}\n",
  }

  jobs.require_sent(mail.try_send_smtp(mailer.relay, "", message))
}
