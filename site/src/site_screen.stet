// One site: what it has or needs, and its days.
import ../../share/posting { Kind }
import ../../src/sites { SiteDetail, SiteSummary }
import ./calendar { Calendar }
import ./shell { Shell }
import ./tags { KindTag, SoilTag }
import ./words

view SiteScreen(id: Text) at "/sites/{id}" in Shell {
  live detail = await Server.sites.one(id)
  live site = @detail.site
  live plan = @site.posting.plan

  <title>{@site.posting.name}</title>
  <header>
    <hgroup>
      <h1>{@site.posting.name}</h1>
      <p class="row">
        <KindTag kind={@site.kind}/>
        <SoilTag soil={@site.posting.soil}/>
        <span>
          "{@site.posting.location} · Managed by {if @site.is_mine { "you" } else { @site.manager }}"
        </span>
      </p>
    </hgroup>
  </header>
  if not @site.posting.notes.is_blank() { <p class="written">{@site.posting.notes}</p> }
  <Figures site={@site}/>
  <Warnings detail={@detail}/>
  <section class={@site.kind.name}>
    <hgroup>
      <h2>"Working days"</h2>
      <p>"{words.span(@plan.first_day, @plan.last_day)} · {words.weekdays(@plan.weekdays)}"</p>
    </hgroup>
    <Calendar days={@detail.days} today={@detail.today}/>
  </section>
}

pub table left_label(kind: Kind) -> Str {
  :dig  => "Still to place"
  :fill => "Still to find"
}

view Figures(site: SiteSummary) {
  plan = site.posting.plan

  <dl class="stats">
    <div>
      <dt>
        if site.kind is :dig { "To remove" } else { "Needed" }
      </dt>
      <dd>{plan.total_loads.with_commas()}</dd>
    </div>
    <div><dt>"Agreed"</dt><dd>{site.booked.with_commas()}</dd></div>
    <div><dt>{left_label(site.kind)}</dt><dd>{site.left.with_commas()}</dd></div>
    <div><dt>"Loads a day"</dt><dd>"{plan.loads_per_day}"</dd></div>
  </dl>
}

view Warnings(detail: SiteDetail) {
  site = detail.site

  if site.posting.plan.last_day <= detail.today {
    <p class="alert">"This site has no working days left, so it gets no more matches."</p>
  } else if site.is_mine and detail.movable < site.left {
    <p class="alert warning">
      "The days that are left have room for only {detail.movable.with_commas()} of the {words.loads(site.left)} {left_label(site.kind).lower_ascii()}."
    </p>
  }
}
