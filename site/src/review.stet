// A fill's approval, and the dialog in which a consultant changes it.
import calls
import editing { Draft }
import locale
import widgets/dialog
import widgets/toasts
import ../../share/plan { Extent }
import ../../share/soil { Soil }
import ../../share/words
import ../../src/approvals { Decision, Reading }
import ../../src/sites { SiteSummary }
import ./tags { SoilTag }

pub view ApprovalPanel(site: SiteSummary) {
  var is_reviewing = false

  <section aria-label="Approval">
    <header>
      <h2>"Soil that it may take"</h2>
      if site.may_review {
        <button class="primary" on.click={@is_reviewing = true}>"Review"</button>
      }
    </header>
    <ReviewAgain site={site}/>
    if site.review is some(review) {
      if review.decision.soils.is_empty() {
        <p class="status danger">"No soil class is approved."</p>
      }
      <p class="row approved">
        for soil in review.decision.soils { <SoilTag soil={soil}/> }
      </p>
      if not review.decision.note.is_blank() { <p class="written">{review.decision.note}</p> }
      <small class="muted">
        "Reviewed by {review.consultant} on {locale.moment_date(review.at)}."
      </small>
    } else {
      <p class="status warning">
        "Waiting for a consultant's review. It gets no matches until then."
      </p>
    }
  </section>
  if @is_reviewing {
    <ReviewDialog site={site} on.close={@is_reviewing = false}/>
  }
}

// Says so if a fill that has had a review waits for another.
pub view ReviewAgain(site: SiteSummary) {
  if site.wait is some(:grown(reviewed)) {
    <div class="two-lines review-again">
      <span class="status warning">"Grown since its review"</span>
      <small>"Reviewed at {describe(reviewed)}."</small>
      <small>"Now {describe(site.posting.plan.extent())}."</small>
    </div>
  } else if site.wait is some(:no_figures) {
    <div class="review-again"><span class="status warning">"Waiting for another review"</span></div>
  }
}

fn describe(extent: Extent) -> Text {
  "{words.loads(extent.total_loads)}, until {words.full_date(extent.last_day)}"
}

// What the consultant wrote, for the screens on which a deal is made.
pub view Conditions(site: SiteSummary) {
  if site.review is some(review) and not review.decision.note.is_blank() {
    <p class="alert written">
      "Conditions at {site.posting.name}, from {review.consultant}: {review.decision.note}"
    </p>
  }
}

pub view ReviewDialog(site: SiteSummary, on.close) {
  live posting = site.posting
  live reading =
    calls.deciding_on(Reading { posting: @posting, is_reviewed: site.review is not none })
  var draft = Draft.of(copy site.review?.decision else Decision {})
  live withdrawn = Soil.all
    .filter(
      soil => site.review?.decision.soils.has(soil) == true
        and @draft.soils.value()?.has(soil) != true
    )
    .map(soil => soil.label.lower_ascii())

  <dialog.Dialog class="review" aria-label="Review {@posting.name}" on.close={on.close()}>
    <form
      edits={edit @draft}
      key={site.id}
      on.submit={
        await Server.approvals.decide(site.id, @reading.seen, form)
        toasts.show("Your review of {@posting.name} is saved.", kind: :success)
        on.close()
      }
    >
      <hgroup>
        <h2>"What may {@posting.name} take?"</h2>
        <p>
          "{@posting.location}. {site.manager} asks for {words.loads(@posting.plan.total_loads)} of {@posting.soil.label.lower_ascii()}, until {words.full_date(@posting.plan.last_day)}."
        </p>
      </hgroup>
      <ReviewAgain site={site}/>
      if not @posting.notes.is_blank() { <p class="written">{@posting.notes}</p> }
      <fieldset class="choices">
        <legend class="sr-only">"Approved classes"</legend>
        for soil in Soil.all {
          <label>
            <input type="checkbox" value={soil.name} checked={edit @draft.soils}/>
            <SoilTag soil={soil}/>
          </label>
        }
      </fieldset>
      if not @withdrawn.is_empty() {
        <p class="alert warning">
          "Withdrawing {locale.list(@withdrawn)} closes any open offers of it, and stops any agreed loads from tomorrow."
        </p>
      }
      <label>
        "Conditions, which everyone can read" <textarea value={edit @draft.note}></textarea>
      </label>
      <footer>
        <button class="primary">"Save review"</button>
        <button type="button" on.click={on.close()}>"Cancel"</button>
      </footer>
    </form>
  </dialog.Dialog>
}
