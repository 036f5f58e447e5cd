// How much a dig and a fill could exchange, and why.
import ../../share/schedule { Schedule, total_of }
import ../../share/words
import ../../src/comparisons { Comparison }
import ./day_chart { DayChart }
import ./offer_form { OfferForm }
import ./review { Conditions }
import ./shell { Shell }
import ./tags { Route, SoilTag }

view PairScreen(dig_id: Text, fill_id: Text) at "/matches/{dig_id}/{fill_id}" in Shell {
  live comparison = await Server.comparisons.one(dig_id, fill_id)
  live dig = @comparison.dig
  live fill = @comparison.fill

  <title>"{@dig.posting.name} to {@fill.posting.name}"</title>
  <hgroup>
    <h1>
      <Route dig_id={dig_id} dig={@dig.posting.name} fill_id={fill_id} fill={@fill.posting.name}/>
    </h1>
    <p class="row">
      <SoilTag soil={@dig.posting.soil}/><span>"From {@dig.manager} to {@fill.manager}"</span>
    </p>
  </hgroup>
  if @comparison.obstacle is some(reason) { <p class="alert warning">{reason}</p> }
  <Working comparison={@comparison}/>
  <Conditions site={@fill}/>
  if @comparison.open_deal_id is some(id) {
    <p class="alert">
      <span>"These two sites have an open offer. " <a href="/deals/{id}">"See the offer"</a></span>
    </p>
  }
  if @comparison.days.is_empty() {
    <p class="empty">"These sites have no dates in common from tomorrow on."</p>
  } else if may_propose(@comparison) and @comparison.room.fullest_terms() is some(terms) {
    <section><h2>"Make an offer"</h2><OfferForm comparison={@comparison} start={terms}/></section>
  } else {
    <section>
      <h2>"Day by day"</h2><DayChart comparison={@comparison} offered={Schedule()}/>
    </section>
  }
}

fn may_propose(comparison: Comparison) -> Bool {
  comparison.my_side is not none and comparison.obstacle is none and comparison.open_deal_id is none
}

// The answer, and the three limits that it's the smallest of.
view Working(comparison: Comparison) {
  room = comparison.room

  <dl class="stats">
    <div><dt>"Could exchange"</dt><dd class="primary">{words.loads(room.most())}</dd></div>
    <Limit
      label="Room on {room.by_day.size.with_noun("shared day", "shared days")}"
      loads={total_of(room.by_day)}
      most={room.most()}
    />
    <Limit label="Left to remove" loads={comparison.dig.left} most={room.most()}/>
    <Limit label="Still needed" loads={comparison.fill.left} most={room.most()}/>
  </dl>
}

view Limit(label: Str, loads: Int, most: Int) {
  <div>
    <dt>{label}</dt>
    <dd>{loads.with_commas()}</dd>
    if loads == most and most > 0 { <dd class="muted">"This is the limit"</dd> }
  </div>
}
