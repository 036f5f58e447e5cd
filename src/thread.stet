// What a deal's two managers have done and written. It may have prices in it, so it's private.
import calls { Seen }
import server/backend { ServerZone, Tx, User }
import server/private_rows { Private }
import ./access
import ./account
import ./notices { News }
import ./state { State }

pub type Message = Text
  where not it.is_blank() and it.char_count() <= 1_000,
    "Write something, in up to 1,000 characters."

pub type Event =
  | offered(per_day: Int, loads: Int)
  | accepted
  | declined
  | withdrew
  | called_off(Message)
  | wrote(Message)
  | proposed_change(days: Int, loads: Int)
  | accepted_change
  | declined_change
  | withdrew_change

pub data Managers { dig: Text, fill: Text }

pub fn Managers.has(self, user_id: Str) -> Bool { @dig == user_id or @fill == user_id }

// `between` is who had the two sites at the time. It's none in an entry from before sites could be
// handed over.
pub data Entry { author_id: Text, at: Moment, event: Event, between: Managers? = none }

fn present_managers(db: State, deal_id: Str) -> Managers {
  claim db.deals.row(deal_id) is some(saved)
    and db.sites.row(saved.dig_id)?.manager_id == result.dig
    and db.sites.row(saved.fill_id)?.manager_id == result.fill

  deal = db.deals.get(deal_id) else panic("only a saved deal has a thread")
  Managers {
    dig: db.saved_site(deal.dig_id).manager_id,
    fill: db.saved_site(deal.fill_id).manager_id,
  }
}

fn first_managers(db: State, deal_id: Str) -> Managers {
  deal = db.deals.get(deal_id) else panic("only a saved deal has a thread")
  Managers { dig: db.first_manager_of(deal.dig_id), fill: db.first_manager_of(deal.fill_id) }
}

// Adds to the thread, and tells the other manager. If the event has words, `written_to` is who
// their author meant them for.
pub fn record(
  edit db: State,
  edit tx: Tx,
  deal_id: Str,
  event: Event,
  written_to: ProofOnly<Text>? = none,
) {
  proved require if event is :wrote(_) | :called_off(_) {
    written_to is some(reader) and is_between(db, deal_id, tx.user_id, reader)
  }

  entry = Entry { author_id: tx.user_id, at: tx.now, event, between: present_managers(db, deal_id) }
  db.threads.insert((deal_id, db.threads.count_under(deal_id)), Private(deal_id, entry))
  prove db.threads.count_in(:under(deal_id)) == (old db).threads.count_in(:under(deal_id)) + 1
  prove if event is :offered(_, _) | :proposed_change(_, _)
      and access.proposer_of(db, deal_id) returns maker {
    maker == tx.user_id
  }

  notices.tell_managers(db, edit tx, deal_id, news_of(event))
}

spec fn is_between(db: State, deal_id: Str, one: Str, other: Str) -> Bool {
  deal = db.deals.row(deal_id) else return false
  (dig, fill) = (db.sites.row(deal.dig_id)?.manager_id, db.sites.row(deal.fill_id)?.manager_id)
  (dig == one and fill == other) or (dig == other and fill == one)
}

table news_of(event: Event) -> News {
  :offered(_, _)         => :offered
  :accepted              => :accepted
  :declined              => :declined
  :withdrew              => :withdrawn
  :called_off(_)         => :called_off
  :wrote(_)              => :message
  :proposed_change(_, _) => :change_proposed
  :accepted_change       => :change_accepted
  :declined_change       => :change_declined
  :withdrew_change       => :change_withdrawn
}

// Someone who takes a site over sees the earlier moves, but not what was written with them.
pub type ShownEvent = whole(Event) | message_withheld | reason_withheld

table without_words(event: Event) -> ShownEvent {
  :wrote(_)      => :message_withheld
  :called_off(_) => :reason_withheld
  else           => :whole(event)
}

// `is_shared` is whether both of the present managers may read its words.
pub data ShownEntry { author: Text, is_mine: Bool, at: Moment, event: ShownEvent, is_shared: Bool }

// Oldest first. It's empty for a consultant.
export query entries(user: User, db: State, deal_id: Text) -> List<ShownEntry> {
  // The words are sent to the two that they were between, and to nobody else.
  claim if succeeds {
    access.thread_of(db, user, deal_id) returns entries
      and result.size == entries.size
      and every at, entry in entries {
        if entry.event is not :wrote(_) | :called_off(_)
            or was_a_manager(user.id, db, deal_id, entry) {
          result[at].event == :whole(entry.event)
        } else {
          result[at].event is :message_withheld | :reason_withheld
        }
      }
  }

  saved = access.thread_of(db, user, deal_id)
  (first, present) = (first_managers(db, deal_id), present_managers(db, deal_id))
  saved.map(entry => {
    readers = entry.between else first
    ShownEntry {
      author: account.name_of(db, entry.author_id),
      is_mine: entry.author_id == user.id,
      at: entry.at,
      event: if access.may_read_words(user, readers) {
        :whole(entry.event)
      } else {
        without_words(entry.event)
      },
      is_shared: readers.has(present.dig) and readers.has(present.fill),
    }
  })
}

spec fn was_a_manager(user_id: Str, db: State, deal_id: Str, entry: Entry) -> Bool {
  if entry.between is some(two) { return two.dig == user_id or two.fill == user_id }
  deal = db.deals.row(deal_id) else return false
  has_posted(user_id, db, deal.dig_id) or has_posted(user_id, db, deal.fill_id)
}

spec fn has_posted(user_id: Str, db: State, site_id: Str) -> Bool {
  if db.former_managers.row((site_id, 0)) is some(first) { return first.user_id == user_id }
  db.sites.row(site_id)?.manager_id == user_id
}

// The other manager, as the writer's screen named them.
pub data Recipient { manager_id: Text }

pub fn check_recipient(db: State, user: User, tx: Tx, deal_id: Str, seen: Seen<Recipient>) {
  claim if succeeds { is_between(db, deal_id, tx.user_id, seen.value.manager_id) }

  (_, pair) = access.deal(db, user, deal_id)
  other = pair.site_facing(access.own_side(tx, pair))
  name = account.name_of(db, other.manager_id)
  seen.check_unchanged(
    Recipient { manager_id: other.manager_id },
    message: "{name} now manages {other.name}, so this wasn't sent. Send it again if it's for them.",
  )
}

export mutation write(
  user: User,
  edit db: State,
  edit tx: Tx,
  zone: ServerZone,
  deal_id: Text,
  to: Seen<Recipient>,
  text: Message,
) {
  check_recipient(db, user, tx, deal_id, to)
  db.use_allowance(tx, zone)
  record(edit db, edit tx, deal_id, :wrote(text), written_to: proof_only(to.value.manager_id))
}
