// One deal: its offer, and what each manager can do about it.
import calls
import widgets/dialog
import ../../share/words
import ../../src/deals { DealDetail, DealSummary }
import ../../src/endings
import ../../src/negotiation { Position }
import ../../src/thread { Recipient }
import ./answers { Answers }
import ./change_form { ChangeForm }
import ./day_chart { DayChart }
import ./offer_form { OfferForm }
import ./open_change { OpenChange }
import ./review { Conditions }
import ./shell { Shell }
import ./tags { Route, SoilTag, StageBadge }
import ./thread_view { GoesTo, Thread }

view DealScreen(id: Text) at "/deals/{id}" in Shell {
  live deal = await Server.deals.one(id)
  live entries = await Server.thread.entries(id)
  live summary = @deal.summary

  <title>"{@summary.dig.name} to {@summary.fill.name}"</title>
  <hgroup>
    <h1>
      <Route
        dig_id={@summary.dig.id}
        dig={@summary.dig.name}
        fill_id={@summary.fill.id}
        fill={@summary.fill.name}
      />
    </h1>
    <p class="row">
      <StageBadge stage={@summary.standing}/>
      if @summary.stage != @summary.standing { <StageBadge stage={@summary.stage}/> }
      <SoilTag soil={@summary.soil}/>
      <span>"From {@summary.dig.manager} to {@summary.fill.manager}"</span>
    </p>
  </hgroup>
  <dl class="stats">
    <div>
      <dt>
        if @deal.booking is none { "Loads offered" } else { "Loads agreed" }
      </dt>
      <dd>{@summary.loads.with_commas()}</dd>
    </div>
    if (@summary.first_day, @summary.last_day) is (some(first), some(last)) {
      <div><dt>"Most in a day"</dt><dd>"{@summary.per_day}"</dd></div>
      <div><dt>"First day"</dt><dd>{words.full_date(first)}</dd></div>
      <div><dt>"Last day"</dt><dd>{words.full_date(last)}</dd></div>
    }
  </dl>
  <Conditions site={@deal.comparison.fill}/>
  if @deal.position.status is :open { <OpenOffer deal={@deal}/> } else { <Outcome deal={@deal}/> }
  if @deal.recipient is some(recipient) {
    <Thread deal={@summary} recipient={recipient} entries={@entries}/>
  }
}

view OpenOffer(deal: DealDetail) {
  live offer = deal.position.offer
  live decision = calls.deciding_on(deal.position)
  var is_countering = false

  <section>
    <header>
      <h2>
        if deal.summary.stage is :their_turn {
          "You offer"
        } else {
          "{if @offer.side is :dig { deal.summary.dig.manager } else { deal.summary.fill.manager }} offers"
        }
        " up to {words.loads(deal.summary.per_day)} a day"
      </h2>
      <Answers
        deal={deal}
        noun="offer"
        accept_label="Accept {words.loads(deal.summary.loads)}"
        replace_label="Change offer"
        is_countering={@is_countering}
        on.accept={await Server.negotiation.accept(@decision.seen)}
        on.counter={@is_countering = true}
        on.close={await Server.negotiation.close(@decision.seen)}
      />
    </header>
    if deal.obstacle is some(reason) {
      <p class="alert warning">"This offer can't be accepted as it is. {reason}"</p>
    }
    if @is_countering {
      <OfferForm
        comparison={deal.comparison}
        start={@offer.terms}
        answering={@decision.seen}
        on.close={@is_countering = false}
      />
    } else if not deal.comparison.days.is_empty() {
      <DayChart comparison={deal.comparison} offered={@offer.schedule}/>
    }
  </section>
}

view Outcome(deal: DealDetail) {
  live decision = calls.deciding_on(deal.position)
  var is_calling_off = false
  var is_changing = false
  live may_change = deal.comparison.my_side is not none and deal.booking is not none

  if deal.booking is some(booking) {
    if deal.position.change is some(change) {
      <OpenChange
        deal={deal}
        booking={booking}
        change={change}
        is_countering={@is_changing}
        on.counter={@is_changing = true}
      />
    }
    if @is_changing {
      <ChangeForm deal={deal} booking={booking} on.close={@is_changing = false}/>
    }
  }
  <section>
    <header>
      <h2>"Loads by day"</h2>
      <div class="row">
        if @may_change and deal.position.change is none and not @is_changing {
          <button on.click={@is_changing = true}>"Change loads"</button>
        }
        <a class="button" href="/matches/{deal.summary.dig.id}/{deal.summary.fill.id}">
          "See what else could move"
        </a>
        if deal.may_call_off {
          <button class="ghost" on.click={@is_calling_off = true}>"Call off"</button>
        }
      </div>
    </header>
    match deal.position.status {
      :stopped(day) if deal.summary.standing is :stopped => <p class="alert danger">
        "A consultant withdrew the approval for this soil on {words.day_name(day)}. No more of it may be moved."
      </p>
      :lapsed => <p class="alert">
        "A consultant withdrew the approval for this soil before the offer was accepted."
      </p>
      :called_off(day) => <p class="alert danger">
        "This deal was called off on {words.day_name(day)}. Its later loads no longer count."
      </p>
      else => {}
    }
    if deal.days.is_empty() { <p class="empty">"This deal has no loads."</p> }
    <ol class="tickets">
      for it in deal.days key "{it.day}" {
        <li class.counts={it.counts} class.past={it.day < deal.today}>
          <small>{words.day_name(it.day)}</small>
          if not it.counts {
            <del>"{it.loads}"</del>
          } else if it.loads < it.agreed {
            <b class="warning">"{it.loads} of {it.agreed}"</b>
          } else {
            <b>"{it.loads}"</b>
          }
        </li>
      }
    </ol>
  </section>
  if @is_calling_off and deal.recipient is some(recipient) {
    <CallOffDialog
      deal={deal.summary}
      seen={@decision.seen}
      recipient={recipient}
      on.close={@is_calling_off = false}
    />
  }
}

view CallOffDialog(deal: DealSummary, seen: calls.Seen<Position>, recipient: Recipient, on.close) {
  live to = calls.deciding_on(recipient)

  <dialog.AlertDialog aria-label="Call off this deal?" on.close={on.close()}>
    <form
      on.submit={
        await Server.endings.call_off(seen, @to.seen, form)
        on.close()
      }
    >
      <h2>"Call off this deal?"</h2>
      <p>"Its loads from tomorrow on will be freed for other deals. This can't be undone."</p>
      if seen.value.change is not none { <p>"Its open change will be closed too."</p> }
      <div>
        <label>
          "Your reason, for the other manager"
          <textarea name="reason" required autofocus></textarea>
        </label>
      </div>
      <GoesTo deal={deal}/>
      <footer>
        <button class="danger">"Call it off"</button>
        <button type="button" on.click={on.close()}>"Keep the deal"</button>
      </footer>
    </form>
  </dialog.AlertDialog>
}
