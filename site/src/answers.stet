// The buttons that answer an open offer or change.
import widgets/dialog
import ../../src/deals { DealDetail }

// A consultant gets none, and nor does a manager who is writing a counter. `noun` is "offer" or
// "change". `on.counter` also replaces one's own, and `on.close` declines or withdraws.
pub view Answers(
  deal: DealDetail,
  noun: Str,
  accept_label: Str,
  replace_label: Str,
  is_countering: Bool,
  on.accept,
  on.counter,
  on.close,
) {
  fn close(question: Str, verb: Str) {
    if await dialog.confirm(question, accept: verb, is_destructive: true) { await on.close() }
  }

  if deal.comparison.my_side is not none and not is_countering {
    <div class="row">
      if deal.summary.stage.needs_my_answer() {
        <button class="primary" disabled={deal.obstacle is not none} on.click={await on.accept()}>
          {accept_label}
        </button>
        <button on.click={on.counter()}>"Counter"</button>
        <button class="ghost" on.click={await close("Decline this {noun}?", "Decline it")}>
          "Decline"
        </button>
      } else {
        <button on.click={on.counter()}>{replace_label}</button>
        <button class="ghost" on.click={await close("Withdraw your {noun}?", "Withdraw it")}>
          "Withdraw"
        </button>
      }
    </div>
  }
}
