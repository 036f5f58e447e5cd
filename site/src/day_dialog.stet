// Gives one of a site's days its own limit.
import editing { Draft }
import widgets/dialog
import ../../share/words
import ../../src/sites { SiteDay }

pub view DayDialog(site_id: Text, figures: SiteDay, on.close) {
  var draft = Draft.of(figures.limit)

  <dialog.Dialog aria-label={words.day_name(figures.day)} on.close={on.close()}>
    <form
      edits={edit @draft}
      key={figures.day}
      on.submit={
        await Server.sites.set_day_limit(site_id, figures.day, form)
        on.close()
      }
    >
      <h2>{words.day_name(figures.day)}</h2>
      <div>
        <label>
          "Most loads on this day"
          <input inputmode="numeric" value={edit @draft} required autofocus/>
        </label>
      </div>
      <p class="muted">
        if figures.booked == 0 {
          "Enter 0 to close the site for the day."
        } else {
          "It can't go below the {words.loads(figures.booked)} already agreed."
        }
      </p>
      <footer>
        <button class="primary">"Save"</button>
        <button type="button" on.click={on.close()}>"Cancel"</button>
      </footer>
    </form>
  </dialog.Dialog>
}
