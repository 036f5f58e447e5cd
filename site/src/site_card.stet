// One of a manager's own sites, and how far along it is.
import ../../share/words
import ../../src/overview { OwnSite }
import ./tags { KindTag, SoilTag }

pub view SiteCard(own: OwnSite) {
  (site, plan) = (own.site, own.site.posting.plan)

  <article class="card site {site.kind.name}">
    <div class="row">
      <KindTag kind={site.kind}/><span class="end"><SoilTag soil={site.posting.soil}/></span>
    </div>
    <div class="two-lines">
      <h3><a href="/sites/{site.id}">{site.posting.name}</a></h3>
      <small>{words.span(plan.first_day, plan.last_day)}</small>
    </div>
    <span class="meter" aria-hidden="true">
      <span style.width="{site.booked * 100 / plan.total_loads}%"></span>
    </span>
    <div class="row">
      <span>"{site.booked.with_commas()} of {words.loads(plan.total_loads)} agreed"</span>
      <span class="end"><Outlook own={own}/></span>
    </div>
  </article>
}

view Outlook(own: OwnSite) {
  site = own.site

  if site.left == 0 {
    <span class="badge success">"All agreed"</span>
  } else if own.is_over {
    <span class="badge">"No days left"</span>
  } else if site.is_taken_down {
    <span class="badge">"Off the board"</span>
  } else if site.kind is :fill and site.review is none {
    <span class="badge warning">"Awaiting review"</span>
  } else {
    <span class="badge" class.primary={own.matches > 0}>
      {own.matches.with_noun("match", "matches")}
    </span>
  }
}
