// A change that waits for an answer.
import calls
import icons { Icon }
import time { Date }
import widgets/dialog
import ../../share/schedule { Figures, Schedule, loads_on, total_of, with_figures }
import ../../share/words
import ../../src/changes
import ../../src/deals { DealDetail }
import ../../src/negotiation { ShownChange }

pub view OpenChange(
  deal: DealDetail,
  booking: Schedule,
  change: ShownChange,
  is_countering: Bool,
  on.counter,
) {
  live decision = calls.deciding_on(deal.position)

  fn close(question: Str, verb: Str) {
    if await dialog.confirm(question, accept: verb, is_destructive: true) {
      await Server.changes.close(@decision.seen)
    }
  }

  proposer = if change.side is :dig { deal.summary.dig } else { deal.summary.fill }

  <section class="open-change">
    <header>
      <hgroup>
        <h2>
          if proposer.is_mine { "You propose" } else { "{proposer.manager} proposes" }
          " a change to {words.days(change.figures.size)}"
        </h2>
        <p>"Until it's accepted, the deal stands as it is, and the change holds no room."</p>
      </hgroup>
      <div class="row">
        if deal.summary.stage is :change_to_answer and not is_countering {
          <button
            class="primary"
            disabled={deal.obstacle is not none}
            on.click={await Server.changes.accept(@decision.seen)}
          >
            "Accept change"
          </button>
          <button on.click={on.counter()}>"Counter"</button>
          <button class="ghost" on.click={await close("Decline this change?", "Decline it")}>
            "Decline"
          </button>
        } else if deal.summary.stage is :change_sent and not is_countering {
          <button on.click={on.counter()}>"Replace"</button>
          <button class="ghost" on.click={await close("Withdraw your change?", "Withdraw it")}>
            "Withdraw"
          </button>
        }
      </div>
    </header>
    if deal.obstacle is some(reason) {
      <p class="alert warning">"This change can't be accepted as it is. {reason}"</p>
    }
    <ChangedDays booking={booking} figures={change.figures} today={deal.today}/>
    <p><b>{new_total(booking, change.figures)}</b></p>
  </section>
}

// Each day's old and new figures. A deal can span two years, so a day in another year says so.
pub view ChangedDays(
  booking: Schedule,
  figures: Figures,
  today: Date,
  is_editable: Bool = false,
  on.leave_out: Date,
) {
  <ol class="changed-days">
    for day in figures.keys().sorted() key "{day}" {
      name = if day.year == today.year {
        words.day_name(day)
      } else {
        "{words.day_name(day)}, {day.year}"
      }
      <li>
        <small>{name}</small>
        <span>"{loads_on(booking, day)} → " <b>"{figures[day]}"</b></span>
        if is_editable {
          <button
            type="button"
            class="ghost icon small"
            aria-label="Leave out {name}"
            on.click={on.leave_out(day)}
          >
            <Icon name={icons.x}/>
          </button>
        }
      </li>
    }
  </ol>
}

pub fn new_total(booking: Schedule, figures: Figures) -> Text {
  (was, total) = (total_of(booking), total_of(with_figures(booking, figures)))
  if total == was { return "The total stays at {words.loads(total)}." }
  "The total goes from {was.with_commas()} to {words.loads(total)}."
}
