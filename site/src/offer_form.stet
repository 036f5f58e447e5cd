// The form for a proposal or a counter, which shows what the terms come to as they're typed.
import calls { Seen }
import editing { Draft }
import router
import ../../share/room { Terms }
import ../../share/schedule { Schedule, total_of }
import ../../share/words
import ../../src/comparisons { Comparison }
import ../../src/negotiation { Position, Source }
import ./day_chart { DayChart }
import ./layout { Field }

// `answering` is the deal whose offer this replaces, or none for a new deal.
pub view OfferForm(
  comparison: Comparison,
  start: Terms,
  answering: Seen<Position>? = none,
  on.close,
) {
  var draft = Draft<Terms>.blank().preset((edit new) => new.set(start))
  live preview = @draft.value().map(terms => comparison.room.spread(terms))
  live dig = comparison.dig.posting
  live source = calls.deciding_on(Source {
    soil: @dig.soil,
    location: @dig.location,
    is_mine: comparison.dig.is_mine,
  })

  live room = calls.deciding_on(comparison.room)

  fn send(terms: Terms) {
    if answering is some(deal) {
      await Server.negotiation.counter(deal, @room.seen, terms)
      await on.close()
    } else {
      id = await Server.negotiation.propose(
        comparison.dig.id, comparison.fill.id, @source.seen, @room.seen, terms,
      )
      router.push("/deals/{id}")
    }
  }

  <form
    class="card"
    edits={edit @draft}
    key={comparison.dig.id}
    on.submit={
      await send(form)
      form.reset()
    }
  >
    <p class="source"><b>{@dig.soil.label}</b> " from " <b>{@dig.location}</b></p>
    <div class="pair">
      <Field
        label="Loads a day"
        type="number"
        min="1"
        value={edit @draft.per_day}
        required
        autofocus={answering is not none}
      />
      <Field label="From" type="date" value={edit @draft.first_day} required/>
      <Field label="Until" type="date" value={edit @draft.last_day} required/>
      <Field
        label="Most loads in all"
        inputmode="numeric"
        placeholder="No limit"
        value={edit @draft.at_most}
      />
    </div>
    <div class="row">
      <output>{describe(@preview)}</output>
      <button class="primary end" disabled={@preview?.is_empty() == true}>"Send offer"</button>
      if answering is not none {
        <button type="button" on.click={on.close()}>"Cancel"</button>
      }
    </div>
  </form>
  <DayChart comparison={comparison} offered={@preview else Schedule()}/>
}

fn describe(preview: Schedule?) -> Text {
  offered = preview else return "Fill in the terms to see what they come to."
  (some(first), some(last)) = (offered.keys().min(), offered.keys().max())
    else return "The two sites have no room in common between those dates."
  "That comes to {words.loads(total_of(offered))} over {words.days(offered.size)}, {words.span(first, last)}."
}
