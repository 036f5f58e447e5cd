// A consultant picks a site's new manager.
import calls
import text_search
import widgets/combobox
import widgets/dialog
import widgets/toasts
import ../../src/handovers { Tenure }
import ../../src/people { Person }
import ../../src/sites { SiteSummary }

pub view HandoverButton(site: SiteSummary, tenure: Tenure) {
  live decision = calls.deciding_on(tenure)
  var is_picking = false

  <button on.click={@is_picking = true}>"Hand over"</button>
  if @is_picking {
    <HandoverDialog site={site} seen={@decision.seen} on.close={@is_picking = false}/>
  }
}

view HandoverDialog(site: SiteSummary, seen: calls.Seen<Tenure>, on.close) {
  var typed = ""
  live everyone = Server.people.list()
  live options = @everyone.map(people => options_for(people, seen.value, @typed))

  <dialog.Dialog aria-label="Hand over {site.posting.name}" on.close={on.close()}>
    <form
      data-never-store=""
      on.submit={
        await Server.handovers.hand_over(seen, form)
        toasts.show("The site has been handed over.", kind: :success)
        on.close()
      }
    >
      <h2>"Hand over {site.posting.name}"</h2>
      <p>
        "The new manager takes over from {site.manager}, and gets the site's deals, with any open offers or changes. They can't read earlier messages."
      </p>
      <div>
        <label>
          "New manager"
          <combobox.SearchableSelect
            name="manager_id"
            options={@options}
            mode={:auto_highlight}
            placeholder="Find a name or an address"
            no_options="No other active site manager matches."
            required
            autofocus
            on.search={@typed = value}
          />
        </label>
      </div>
      <footer>
        <button class="primary">"Hand it over"</button>
        <button type="button" on.click={on.close()}>"Cancel"</button>
      </footer>
    </form>
  </dialog.Dialog>
}

fn options_for(people: [Person], tenure: Tenure, typed: Str) -> List<combobox.Option> {
  people
    .filter(it => it.role is :manager and not it.is_invited and not it.is_disabled)
    .filter(it => it.id != tenure.manager_id)
    .map(it => combobox.Option { value: it.id, label: "{it.name} ({it.email})" })
    .filter(option => text_search.contains(option.label, typed))
}
