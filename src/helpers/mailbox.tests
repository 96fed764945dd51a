// Reads back the mail that the server has sent.
import server/scenarios { Checkpoint, last_as_reply }

// Returns the text of each mail to them, oldest first.
pub fn mails_to(since: Checkpoint, name: Str) -> List<Text> {
  since.outgoing_calls("MAIL {name}@example.com").map(it => Text(last_as_reply([it]).body))
}

// A manager's other mail is a request.
pub fn is_warning(mail: Str) -> Bool { mail.starts_with("The estimate") }

// Returns the lines that each mail to them lists, with warnings before requests.
pub fn mailed(since: Checkpoint, name: Str) -> List<List<Text>> {
  mails_to(since, name)
    .sorted_by(it => (not is_warning(it), Text(it)))
    .map(mail => mail.lines().filter(it => it.starts_with("- ")).map(it => Text(it)))
}

// What those list in `short_season`.
pub const japans_warning: List<Text> = ["- Japan, 300 trays, loading in week 3 (15 Mar)"]

pub const japans_request: List<Text> = [
  "- Japan, 300 trays, loading in week 1 (1 Mar): 60 off, leaving 240",
  "- Japan, 300 trays, loading in week 3 (15 Mar): 60 off, leaving 240",
]

pub const spains_request: List<Text> = [
  "- Spain, 400 trays, loading in week 2 (8 Mar): 80 off, leaving 320",
]
