// A deal's history and messages.
import avatar { Avatar }
import calls
import widgets/relative_time { RelativeTime }
import ../../share/words
import ../../src/deals { DealSummary }
import ../../src/thread { Event, Recipient, ShownEntry, ShownEvent }

pub view Thread(deal: DealSummary, recipient: Recipient, entries: List<ShownEntry>) {
  live to = calls.deciding_on(recipient)

  <section class="thread">
    <hgroup>
      <h2>"Between the two of you"</h2>
      <p>"Nobody else is shown what you write, even if they take over one of the sites."</p>
    </hgroup>
    <ol>
      for number, entry in entries key number {
        <li>
          <Avatar name={entry.author}/>
          <div>
            <p>
              <b>
                if entry.is_mine { "You" } else { {entry.author} }
              </b>
              " {shown_action(entry.event)} "
              <RelativeTime at={entry.at} is_past={true} class="muted"/>
            </p>
            <Words entry={entry}/>
          </div>
        </li>
      }
    </ol>
    <form
      key={deal.id}
      on.submit={
        await Server.thread.write(deal.id, @to.seen, form)
        form.reset()
      }
    >
      <GoesTo deal={deal}/>
      <div>
        <textarea
          name="text"
          aria-label="Message"
          placeholder="Haulage, prices, who to call at the gate…"
          required
        ></textarea>
      </div>
      <div><button>"Send message"</button></div>
    </form>
  </section>
}

pub view GoesTo(deal: DealSummary) {
  other = if deal.dig.is_mine { deal.fill } else { deal.dig }

  <p class="recipient muted written">"This goes to {other.manager}, who manages {other.name}."</p>
}

view Words(entry: ShownEntry) {
  match entry.event {
    :whole(:wrote(text) | :called_off(text)) => {
      <p class="written bubble">{text}</p>
      if not entry.is_shared {
        <p class="muted">"The other manager has taken over since, and can't read this."</p>
      }
    }
    :whole(_) => {}
    :message_withheld | :reason_withheld => <p class="muted">
      "Only the two who were the managers then can read what was written."
    </p>
  }
}

fn shown_action(shown: ShownEvent) -> Text {
  match shown {
    :whole(event) => action_of(event)
    :message_withheld => "wrote"
    :reason_withheld => "called off the deal."
  }
}

fn action_of(event: Event) -> Text {
  match event {
    :offered(per_day, loads) => "offered {words.loads(loads)}, at up to {per_day} a day."
    :accepted => "accepted the offer."
    :declined => "declined the offer."
    :withdrew => "withdrew the offer."
    :called_off(_) => "called off the deal."
    :wrote(_) => "wrote"
    :proposed_change(days, loads) =>
      "proposed a change to {words.days(days)}, for {words.loads(loads)} in all."
    :accepted_change => "accepted the change."
    :declined_change => "declined the change."
    :withdrew_change => "withdrew the change."
  }
}
