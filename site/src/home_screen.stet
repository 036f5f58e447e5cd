// The first screen: what's waiting for this person, their sites, and the state of the board.
import locale
import ../../share/words
import ../../src/account
import ../../src/overview { Overview }
import ../../src/sites { SiteSummary }
import ./balance_chart { BalanceChart }
import ./deal_table { DealTable }
import ./held_table { HeldTable }
import ./posting_screens { PostButtons }
import ./review { ReviewAgain, ReviewDialog }
import ./shell { Shell }
import ./site_card { SiteCard }
import ./tags { SoilTag }

view HomeScreen() at "/" in Shell {
  live me = await Server.account.me()
  live overview = await Server.overview.all()

  <title>"Overview"</title>
  <header>
    <hgroup><h1>"Overview"</h1><p>{locale.date(@overview.today, :full)}</p></hgroup>
    <PostButtons/>
  </header>
  if @me.is_consultant or not @overview.own_sites.is_empty() {
    <Figures overview={@overview} is_consultant={@me.is_consultant}/>
  } else {
    <HowItWorks/>
  }
  if not @overview.to_look_at.is_empty() {
    <section><h2>"Needs your attention"</h2><DealTable deals={@overview.to_look_at}/></section>
  }
  if @me.is_consultant {
    <section>
      <h2>"Waiting for a review"</h2>
      if @overview.conflict_of_interest is some(reason) {
        <p class="empty">{reason}</p>
      } else if @overview.to_review.is_empty() {
        <p class="empty">"Every receiving site on the board has been reviewed."</p>
      }
      <ul class="list to-review">
        for site in @overview.to_review { <ToReview site={site}/> }
      </ul>
    </section>
  }
  if not @overview.held.is_empty() {
    <section>
      <hgroup><h2>"Held off the board"</h2><p>"Open a site to lift its hold."</p></hgroup>
      <HeldTable sites={@overview.held}/>
    </section>
  }
  if not @overview.own_sites.is_empty() {
    <section>
      <h2>"Your sites"</h2>
      <div class="cards">
        for own in @overview.own_sites key own.site.id { <SiteCard own={own}/> }
      </div>
    </section>
  }
  <section>
    <hgroup>
      <h2>"On the board now"</h2><p>"Loads that aren't agreed yet, by soil class."</p>
    </hgroup>
    <BalanceChart balance={@overview.balance}/>
  </section>
}

view Figures(overview: Overview, is_consultant: Bool) {
  <dl class="stats">
    if is_consultant {
      <div><dt>"Sites to review"</dt><dd>"{overview.to_review.size}"</dd></div>
    } else {
      <div>
        <dt>
          "Offers "
          if overview.to_look_at.any(deal => deal.stage is :change_to_answer) { "and changes " }
          "to answer"
        </dt>
        <dd>"{overview.to_look_at.count(deal => deal.stage.needs_my_answer())}"</dd>
      </div>
    }
    <div><dt>"Loads today"</dt><dd>{overview.loads_today.with_commas()}</dd></div>
    <div>
      <dt>"Loads in the next 7 days"</dt><dd>{overview.loads_in_seven_days.with_commas()}</dd>
    </div>
  </dl>
}

view ToReview(site: SiteSummary) {
  var is_reviewing = false

  posting = site.posting

  <li>
    <div class="two-lines">
      <a href="/sites/{site.id}">{posting.name}</a>
      <small>
        "{posting.location} · {words.loads(posting.plan.total_loads)} from {words.short_date(posting.plan.first_day)}"
      </small>
      <ReviewAgain site={site}/>
    </div>
    <SoilTag soil={posting.soil}/>
    <button aria-label="Review {posting.name}" on.click={@is_reviewing = true}>"Review"</button>
    if @is_reviewing {
      <ReviewDialog site={site} on.close={@is_reviewing = false}/>
    }
  </li>
}

view HowItWorks() {
  <ol class="cards steps">
    <li class="card">
      <h2>"Post a site"</h2>
      <p>"Say what soil you have or need, on which days, and how many trucks you can handle."</p>
    </li>
    <li class="card">
      <h2>"See your matches"</h2>
      <p>
        "Only soil that a consultant has approved counts, and only days when both sites can move it."
      </p>
    </li>
    <li class="card">
      <h2>"Agree a daily amount"</h2>
      <p>
        "One of you proposes, and the other accepts or counters. Neither site can be overbooked."
      </p>
    </li>
  </ol>
}
