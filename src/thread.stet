// What a deal's two managers have done and written. It may have prices in it, so it's private.
import server/backend { ServerZone, Tx, User }
import server/private_rows { Private }
import ./access
import ./account
import ./notices { News }
import ./state { State }

pub type Message = Text
  where not it.is_blank() and it.char_count() <= 1_000,
    "Write something, in up to 1,000 characters."

pub type Event =
  | offered(per_day: Int, loads: Int)
  | accepted
  | declined
  | withdrew
  | called_off(Message)
  | wrote(Message)
  | proposed_change(days: Int, loads: Int)
  | accepted_change
  | declined_change
  | withdrew_change

pub data Entry { author_id: Text, at: Moment, event: Event }

// Adds to the thread, and tells the other manager.
pub fn record(edit db: State, edit tx: Tx, deal_id: Str, event: Event) {
  entry = Entry { author_id: tx.user_id, at: tx.now, event }
  db.threads.insert((deal_id, db.threads.count_under(deal_id)), Private(deal_id, entry))
  notices.tell_managers(db, edit tx, deal_id, news_of(event))
}

table news_of(event: Event) -> News {
  :offered(_, _)         => :offered
  :accepted              => :accepted
  :declined              => :declined
  :withdrew              => :withdrawn
  :called_off(_)         => :called_off
  :wrote(_)              => :message
  :proposed_change(_, _) => :change_proposed
  :accepted_change       => :change_accepted
  :declined_change       => :change_declined
  :withdrew_change       => :change_withdrawn
}

pub data ShownEntry { author: Text, is_mine: Bool, at: Moment, event: Event }

// Oldest first. It's empty for a consultant.
export query entries(user: User, db: State, deal_id: Text) -> List<ShownEntry> {
  access.thread_of(db, user, deal_id).map(entry => ShownEntry {
    author: account.name_of(db, entry.author_id),
    is_mine: entry.author_id == user.id,
    at: entry.at,
    event: entry.event,
  })
}

export mutation write(
  user: User,
  edit db: State,
  edit tx: Tx,
  zone: ServerZone,
  deal_id: Text,
  text: Message,
) {
  (_, pair) = access.deal(db, user, deal_id)
  _ = access.own_side(tx, pair)
  db.use_allowance(tx, zone)
  record(edit db, edit tx, deal_id, :wrote(text))
}
