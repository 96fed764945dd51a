// What shortfall_mail.stet and proposal_mail.stet share: who is mailed, and how.
import error
import smtp
import server/backend { Tx }
import server/jobs
import server/mail
import server/members { Member }
import ./access
import ./mail_settings { Mailer }
import ./state { State, database }

// Returns each manager's id once, since one mail covers all of their markets.
pub fn managers_of(db: State, market_ids: [Text]) -> Set<Text> {
  var managers = Set<Text>()
  for market_id in Set.of(market_ids) {
    for id in access.shipping_market(db, market_id).manager_ids { managers.add(id) }
  }

  managers
}

// `invited` is someone who hasn't accepted their invitation.
pub type Obstacle = disabled | invited

// Returns why someone gets no mail, or none if they do.
pub fn obstacle(member: Member) -> Obstacle? {
  if member.disabled { return Obstacle.disabled }
  if member.invited { Obstacle.invited } else { none }
}

// Adds a job in place of its owner's last, which may already be on its way with fewer markets.
pub fn requeue<Q: jobs.Queue>(queue: Q, edit tx: Tx, owner: Str, job: Q.Value) {
  queue.remove_for(edit tx, owner)
  queue.add(edit tx, owner, job)
}

// A refusal may only mean a full mailbox, so a mail is tried for as long as it's true.
pub const keep_trying: jobs.Options = jobs.Options { give_up: :not_ever }

pub data Letter { manager_id: Text, season_id: Text, subject: Text, text: Text }

pub type Outbox { mailer: Mailer, site_url: Href }

// Returns none if the settings are wrong, which account_mail.stet logs. The mail then stays queued.
pub fn open_outbox() -> Outbox? {
  (mailer, site_url) = (mail_settings.mailer(), mail_settings.site_url()) catch _ { return none }
  Outbox { mailer, site_url }
}

// Call this from a queue's job, which is tried again if it fails.
pub fn Outbox.send(self, letter: Letter) {
  member = database.members().get(letter.manager_id) else return
  if obstacle(member) is not none { return }

  link: Href = "{@site_url}/seasons/{letter.season_id}"
  address =
    smtp.Address.parse_international(member.name) else fail jobs.give_up(error.other("bad address"))
  message = smtp.Mail {
    sender: smtp.Mailbox { name: "Fruit Left to Promise", address: @mailer.sender },
    to: [smtp.Mailbox { name: "", address }],
    subject: letter.subject,
    text: "{letter.text}\n\n{link}\n",
  }

  jobs.require_sent(mail.try_send_smtp(@mailer.relay, "", message))
}
