// The form for a change to a deal, which shows each changed day and the new total as it's typed.
import calls
import time { Date }
import ../../share/plan { DayLimit }
import ../../share/schedule { Figures, Schedule, alterations }
import ../../src/changes
import ../../src/deals { DealDetail }
import ./layout { Field }
import ./open_change { ChangedDays, new_total }

// What the fields come to: some days' figures, or else what's missing from them.
type Entry = days(Figures) | unfinished(Text)

fn entry_for(first: Date?, until: Date?, loads: DayLimit?, shared_days: [Date]) -> Entry {
  if first is none and until is none and loads is none { return :days(Figures()) }
  (some(day), some(figure)) =
    (first, loads) else return :unfinished("Give a day, and its loads from 0 to 999.")
  days = if until is some(last) { shared_days.filter(it => day <= it <= last) } else { [day] }
  if days.is_empty() {
    return :unfinished("The two sites share no working days between those dates.")
  }

  :days(Map.of(days, it => (it, figure)))
}

fn overlaid(earlier: Figures, entry: Entry) -> Figures {
  var figures = copy earlier
  if entry is :days(days) {
    for day, figure in days { figures[day] = figure }
  }

  figures
}

// A counter or a replacement starts from the change that's open.
pub view ChangeForm(deal: DealDetail, booking: Schedule, on.close) {
  var earlier: Figures = deal.position.change?.figures else Figures()
  var first: Date? = none
  var until: Date? = none
  var loads: DayLimit? = none
  live entry = entry_for(@first, @until, @loads, deal.shared_days)
  live figures = alterations(booking, overlaid(@earlier, @entry))
  live decision = calls.deciding_on(deal.position)

  // Keeps these figures, and empties the fields for the next day.
  fn keep(kept: Figures) {
    @earlier = kept
    (@first, @until, @loads) = (none, none, none)
  }

  <form
    class="card change-form"
    on.submit={
      await Server.changes.propose(@decision.seen, @figures)
      form.reset()
      await on.close()
    }
  >
    <hgroup>
      <h2>"Change the loads"</h2>
      <p>
        "For today or earlier, give what really moved. Add an Until date to give one figure to every day that both sites work."
      </p>
    </hgroup>
    <div class="pair">
      <Field label="Day" type="date" value={edit @first} autofocus/>
      <Field label="Until (optional)" type="date" value={edit @until}/>
      <Field label="Loads a day" inputmode="numeric" value={edit @loads}/>
    </div>
    <div class="row">
      <button
        type="button"
        disabled={@first is none or @entry is :unfinished(_)}
        on.click={keep(@figures)}
      >
        "Add another day"
      </button>
      if not @figures.is_empty() {
        <button type="button" class="ghost" on.click={keep(Figures())}>"Clear all"</button>
      }
    </div>
    if not @figures.is_empty() {
      <ChangedDays
        booking={booking}
        figures={@figures}
        today={deal.today}
        is_editable={true}
        on.leave_out={keep(@figures.filter((day, _) => day != value))}
      />
    }
    <div class="row">
      <output>
        if @entry is :unfinished(missing) {
          {missing}
        } else if @figures.is_empty() {
          "This alters nothing yet."
        } else {
          {new_total(booking, @figures)}
        }
      </output>
      <button class="primary end" disabled={@figures.is_empty() or @entry is :unfinished(_)}>
        "Send change"
      </button>
      <button type="button" on.click={on.close()}>"Cancel"</button>
    </div>
  </form>
}
