// Two sites' days, one above the other, and under them the room that they share.
import ../../share/plan { Weekday }
import ../../share/schedule { Schedule, loads_on }
import ../../share/words
import ../../src/comparisons { Comparison, PairDay }
import ../../src/sites { SiteDay }

// `offered` is drawn over the shared room.
pub view DayChart(comparison: Comparison, offered: Schedule) {
  live days = comparison.days
  live tallest = max(@days.map(it => Int(max(it.dig.limit, it.fill.limit))).max() else 1, 1)

  <figure>
    <div class="chart" tabindex="0" role="group" aria-label="Loads by day">
      <div class="column labels" aria-hidden="true">
        <span></span>
        <span class="dig"><b>{comparison.dig.posting.name}</b> " can load"</span>
        <span class="fill"><b>{comparison.fill.posting.name}</b> " can tip"</span>
        <span class="both"><b>"Both"</b> " have room for"</span>
        if not offered.is_empty() { <span class="both"><b>"This offer"</b></span> }
      </div>
      for at, it in @days key "{it.day}" {
        (shared, loads) = (comparison.room.on(it.day), loads_on(offered, it.day))
        <div
          class="column"
          class.shared={shared > 0}
          role="img"
          aria-label={describe(it, shared, loads)}
        >
          <span class="date">
            <small class="month">
              if at == 0 or it.day.day == 1 { {words.short_month(it.day)} }
            </small>
            <small>{Weekday.of(it.day).label.first_bytes(2)}</small>
            <b>"{it.day.day}"</b>
          </span>
          <SiteBar class="bar dig" figures={it.dig} tallest={@tallest}/>
          <SiteBar class="bar fill" figures={it.fill} tallest={@tallest}/>
          <span class="bar both">
            if shared > 0 { <b>"{shared}"</b> }
            <i class="spare" style.height="{height(max(shared - loads, 0), @tallest)}rem"></i>
            <i class="free" style.height="{height(min(loads, shared), @tallest)}rem"></i>
          </span>
          if not offered.is_empty() {
            <b class="offered" class.danger={loads > shared}>
              if loads > 0 { "{loads}" }
            </b>
          }
        </div>
      }
    </div>
    <figcaption class="muted">
      <i class="taken"></i>
      "Already agreed in other deals. The numbers are the loads that are still free."
      if @days.last() is some(last) { " The chart runs to {words.short_date(last.day)}." }
    </figcaption>
  </figure>
}

view SiteBar(figures: SiteDay, tallest: Int, ...span) {
  <span ...>
    if figures.limit > 0 { <b>"{free(figures)}"</b> }
    <i class="free" style.height="{height(free(figures), tallest)}rem"></i>
    <i class="taken" style.height="{height(figures.booked, tallest)}rem"></i>
  </span>
}

fn free(figures: SiteDay) -> Int { figures.limit - figures.booked }

// In rem.
fn height(loads: Int, tallest: Int) -> F64 { 3.0 * F64(loads) / F64(tallest) }

fn describe(it: PairDay, shared: Int, offered: Int) -> Text {
  room: Text =
    "{words.day_name(it.day)}: {free(it.dig)} to load, {free(it.fill)} to tip, {shared} shared"
  if offered > 0 { "{room}, {offered} offered" } else { room }
}
