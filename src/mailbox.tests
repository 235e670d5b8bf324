// How scenes read the mail that the server has sent.
import server/scenarios { Checkpoint }

// `to` is the name before the @.
pub data Mail { to: Text, subject: Text, lines: List<Text> }

// Returns the mail to one person, or else to everyone, with the oldest first.
pub fn mail_since(since: Checkpoint, to: Str? = none) -> List<Mail> {
  prefix: Text = if to is some(name) { "MAIL {name}@example.com" } else { "MAIL" }
  since.outgoing_calls(prefix).map(call => Mail {
    to: call.header("to").cut('@').0,
    subject: call.header("subject"),
    lines: call.body.lines().map(line => Text(line)),
  })
}

// Returns the paragraphs on one line, without the link at the end.
pub fn Mail.text(self) -> Text {
  @lines.filter(line => not line.is_empty() and not line.starts_with("https:")).join(" | ")
}
