// Every match for a manager's sites, or for a consultant, every match there is.
import router
import text_search
import widgets/combobox
import ../../share/posting { Kind }
import ../../src/matches
import ../../src/sites { SiteSummary }
import ./match_table { MatchTable }
import ./shell { Shell }

view MatchesScreen() at "/matches" in Shell {
  live matches = await Server.matches.list()
  live board = await Server.sites.board()

  <title>"Matches"</title>
  <hgroup>
    <h1>"Matches"</h1>
    <p>
      "Sites with approved soil and days in common, after the deals that they've already agreed."
    </p>
  </hgroup>
  <MatchTable matches={@matches} empty="There are no matches yet."/>
  <section>
    <h2>"Compare any two sites"</h2>
    <form class="pair compare" on.submit={compare(form)}>
      <SitePicker kind={:dig} name="dig_id" board={@board}/>
      <SitePicker kind={:fill} name="fill_id" board={@board}/>
      <button>"Compare"</button>
    </form>
  </section>
}

fn compare(dig_id: Text, fill_id: Text) { router.push("/matches/{dig_id}/{fill_id}") }

view SitePicker(kind: Kind, name: HtmlName, board: List<SiteSummary>) {
  var typed = ""
  live options = board
    .filter(site => site.kind == kind)
    .map(site => combobox.Option { value: site.id, label: "{site.posting.name} ({site.manager})" })
    .filter(option => text_search.contains(option.label, @typed))

  <div>
    <label>
      {kind.label}
      <combobox.SearchableSelect
        name={name}
        options={@options}
        mode={:auto_highlight}
        placeholder="Find a site"
        required
        on.search={@typed = value}
      />
    </label>
  </div>
}
