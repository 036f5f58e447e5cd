// What people have been mailed, and what they're shown of a deal.
import test_tabs { BrowserTab, css }
import server/scenarios { Checkpoint, TestClient, checkpoint, last_as_reply, wait }
import ./thread

// The text of each mail that someone has been sent since then.
pub fn mail_to(name: Str, since: Checkpoint) -> List<Text> {
  wait(1m)
  since.outgoing_calls("MAIL {name}@example.com").map(call => copy last_as_reply([call]).body)
}

pub const everyone: List<Text> = ["admin", "ann", "bo", "cy", "dee", "eve", "flo"]

// `news` is the sentence that says what has happened.
pub data Notified { name: Text, subject: Text, news: Text }

pub fn Notified.heading(self) -> Text { "{@name}: {@subject}" }
pub fn Notified.in_full(self) -> Text { "{@heading()}: {@news}" }

// All the mail that a move brings, in the order of the names.
pub fn mail_after(move: fn()) -> List<Notified> {
  wait(1m)
  since = checkpoint()
  move()
  wait(1m)
  everyone.flat_map(name => {
    since.outgoing_calls("MAIL {name}@example.com").map(mail => Notified {
      name,
      subject: mail.header("subject"),
      news: last_as_reply([mail]).body.lines()[2],
    })
  })
}

// The messages and reasons that someone is sent.
pub fn words_for(manager: TestClient, deal_id: Str) -> List<Text> {
  manager.send(Server.thread.entries(deal_id)).filter_map(entry => {
    if entry.event is :whole(:wrote(text) | :called_off(text)) { some(Text(text)) } else { none }
  })
}

// On a deal's screen, these are its own stage, and then its open change's.
pub fn badges(tab: BrowserTab) -> List<Text> { tab.texts(css("hgroup .badge")) }
