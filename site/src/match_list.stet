// One site's matches.
import ../../share/posting { Kind }
import ../../share/words
import ../../src/matches { Match }
import ./tags { SoilTag }

// `side` is the kind of site that they're matches for, and `left` is how many loads it has left.
pub view MatchList(matches: List<Match>, side: Kind, left: Int) {
  <ul class="list matches">
    for found in matches key "{found.dig.id} {found.fill.id}" {
      other = if side is :dig { found.fill } else { found.dig }
      <li>
        <div class="two-lines">
          <a href="/matches/{found.dig.id}/{found.fill.id}">{other.name}</a>
          <small>"{other.location} · {other.manager}"</small>
        </div>
        <div class="two-lines">
          <SoilTag soil={found.soil}/>
          if not found.is_asked_for { <small>"Approved, but not first choice"</small> }
        </div>
        <div class="two-lines">
          <span>"{found.days.with_noun("shared day", "shared days")}"</span>
          <small>{words.span(found.first_day, found.last_day)}</small>
        </div>
        <div class="two-lines">
          <strong>"Up to {words.loads(found.loads)}"</strong>
          <span class="meter" aria-hidden="true">
            <span style.width="{found.loads * 100 / max(left, 1)}%"></span>
          </span>
        </div>
      </li>
    }
  </ul>
}
