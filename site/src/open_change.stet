// A change that waits for an answer.
import calls
import icons { Icon }
import time { Date }
import ../../share/schedule { Figures, Schedule, loads_on, total_of, with_figures }
import ../../share/words
import ../../src/changes
import ../../src/deals { DealDetail }
import ../../src/negotiation { ShownChange }
import ./answers { Answers }

pub view OpenChange(
  deal: DealDetail,
  booking: Schedule,
  change: ShownChange,
  is_countering: Bool,
  on.counter,
) {
  live decision = calls.deciding_on(deal.position)

  proposer = if change.side is :dig { deal.summary.dig } else { deal.summary.fill }

  <section class="open-change">
    <header>
      <hgroup>
        <h2>
          if proposer.is_mine { "You propose" } else { "{proposer.manager} proposes" }
          " a change to {words.days(change.figures.size)}"
        </h2>
        <p>"Until it's accepted, the deal stands as it is, and the change holds no room."</p>
      </hgroup>
      <Answers
        deal={deal}
        noun="change"
        accept_label="Accept change"
        replace_label="Replace"
        is_countering={is_countering}
        on.accept={await Server.changes.accept(@decision.seen)}
        on.counter={on.counter()}
        on.close={await Server.changes.close(@decision.seen)}
      />
    </header>
    if deal.obstacle is some(reason) {
      <p class="alert warning">"This change can't be accepted as it is. {reason}"</p>
    }
    <ChangedDays booking={booking} figures={change.figures} today={deal.today}/>
    <p><b>{new_total(booking, change.figures)}</b></p>
  </section>
}

// Each day's old and new figures. A deal can span two years, so a day in another year says so.
pub view ChangedDays(
  booking: Schedule,
  figures: Figures,
  today: Date,
  is_editable: Bool = false,
  on.leave_out: Date,
) {
  <ol class="changed-days">
    for day in figures.keys().sorted() key "{day}" {
      name = if day.year == today.year {
        words.day_name(day)
      } else {
        "{words.day_name(day)}, {day.year}"
      }
      <li>
        <small>{name}</small>
        <span>"{loads_on(booking, day)} → " <b>"{figures[day]}"</b></span>
        if is_editable {
          <button
            type="button"
            class="ghost icon small"
            aria-label="Leave out {name}"
            on.click={on.leave_out(day)}
          >
            <Icon name={icons.x}/>
          </button>
        }
      </li>
    }
  </ol>
}

pub fn new_total(booking: Schedule, figures: Figures) -> Text {
  (was, total) = (total_of(booking), total_of(with_figures(booking, figures)))
  if total == was { return "The total stays at {words.loads(total)}." }
  "The total goes from {was.with_commas()} to {words.loads(total)}."
}
