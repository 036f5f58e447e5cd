// One site: what it has or needs, and its days.
import calls
import time { Date }
import widgets/dialog
import ../../share/posting { Kind }
import ../../share/words
import ../../src/deals
import ../../src/matches
import ../../src/site { TakeDown }
import ../../src/sites { SiteDetail, SiteSummary }
import ./calendar { Calendar }
import ./day_dialog { DayDialog }
import ./deal_table { DealTable }
import ./handover { HandoverButton }
import ./match_table { MatchTable }
import ./review { ApprovalPanel }
import ./shell { Shell }
import ./tags { KindTag, SoilTag }

view SiteScreen(id: Text) at "/sites/{id}" in Shell {
  live detail = await Server.sites.one(id)
  live matches = await Server.matches.for_site(id)
  live deals = await Server.deals.for_site(id)
  live site = @detail.site
  live plan = @site.posting.plan
  var picked: Date? = none

  <title>{@site.posting.name}</title>
  <header>
    <hgroup>
      <h1>{@site.posting.name}</h1>
      <p class="row">
        <KindTag kind={@site.kind}/>
        <SoilTag soil={@site.posting.soil}/>
        <span>
          "{@site.posting.location} · Managed by {if @site.is_mine { "you" } else { @site.manager }}"
        </span>
      </p>
    </hgroup>
    <div class="row">
      if @site.is_mine { <a class="button" href="/sites/{id}/edit">"Edit"</a> }
      if @detail.tenure is some(tenure) { <HandoverButton site={@site} tenure={tenure}/> }
      if @detail.my_take_down is some(take_down) {
        <ListingButton detail={@detail} take_down={take_down}/>
      }
    </div>
  </header>
  if not @site.posting.notes.is_blank() { <p class="written">{@site.posting.notes}</p> }
  <Figures site={@site}/>
  <Warnings detail={@detail}/>
  if @site.kind is :fill { <ApprovalPanel site={@site}/> }
  if not @deals.is_empty() {
    <section><h2>"Deals"</h2><DealTable deals={@deals}/></section>
  }
  if @site.left > 0 and not @site.is_taken_down and @detail.today < @plan.last_day {
    <section>
      <h2>"Matches"</h2>
      <MatchTable
        matches={@matches}
        own_side={@site.kind}
        empty="No site has both approved soil and a free day in common with this one yet."
      />
    </section>
  }
  <section class={@site.kind.name}>
    <hgroup>
      <h2>"Working days"</h2>
      <p>"{words.span(@plan.first_day, @plan.last_day)} · {words.weekdays(@plan.weekdays)}"</p>
    </hgroup>
    <Calendar
      days={@detail.days}
      today={@detail.today}
      can_pick={@site.is_mine}
      on.pick={@picked = value}
    />
  </section>
  if @detail.days.first_where(it => it.day == @picked) is some(figures) {
    <DayDialog site_id={id} figures={figures} on.close={@picked = none}/>
  }
}

view ListingButton(detail: SiteDetail, take_down: TakeDown) {
  live decision = calls.deciding_on(take_down)

  fn set_listed(is_listed: Bool) {
    await Server.sites.set_listed(detail.site.id, @decision.seen, is_listed)
  }

  if take_down is :hold and detail.is_held {
    <button on.click={await set_listed(true)}>"Lift the hold"</button>
  } else if take_down is :own and not detail.is_listed {
    <button on.click={await set_listed(true)}>"Put back on the board"</button>
  } else {
    <button on.click={if await confirm_taking_off(take_down) { await set_listed(false) }}>
      "Take off the board"
    </button>
  }
}

fn confirm_taking_off(take_down: TakeDown) -> Bool {
  var detail: Text =
    "It will get no more matches, and its open offers can't be accepted. Agreed deals stand."
  if take_down is :hold {
    detail += " This is a hold, which only a consultant can lift."
  }

  await dialog.confirm("Take this site off the board?", detail: detail, accept: "Take it off")
}

pub table left_label(kind: Kind) -> Str {
  :dig  => "Still to place"
  :fill => "Still to find"
}

view Figures(site: SiteSummary) {
  plan = site.posting.plan

  <dl class="stats">
    <div>
      <dt>
        if site.kind is :dig { "To remove" } else { "Needed" }
      </dt>
      <dd>{plan.total_loads.with_commas()}</dd>
    </div>
    <div><dt>"Agreed"</dt><dd>{site.booked.with_commas()}</dd></div>
    <div><dt>{left_label(site.kind)}</dt><dd>{site.left.with_commas()}</dd></div>
    <div><dt>"Loads a day"</dt><dd>"{plan.loads_per_day}"</dd></div>
  </dl>
}

view Warnings(detail: SiteDetail) {
  site = detail.site

  if detail.is_held {
    <p class="alert warning">
      "A consultant took this site off the board, so it gets no matches. Only a consultant can lift that hold."
    </p>
  }
  if not detail.is_listed {
    <p class="alert">
      "Its manager took this site off the board, so it gets no matches. Only its manager can undo that."
    </p>
  }
  if site.posting.plan.last_day <= detail.today {
    <p class="alert">"This site has no working days left, so it gets no more matches."</p>
  } else if site.is_mine and not site.is_taken_down and detail.movable < site.left {
    <p class="alert warning">
      "The days that are left have room for only {detail.movable.with_commas()} of the {words.loads(site.left)} {left_label(site.kind).lower_ascii()}."
    </p>
  }
}
