// Each soil class's supply to the left, and its demand to the right.
import ../../src/overview { Balance }
import ./tags { KindTag, SoilTag }

pub view BalanceChart(balance: List<Balance>) {
  live longest = max(balance.map(it => max(it.available, it.wanted)).max() else 1, 1)

  <div class="balance" role="table" aria-label="Loads by soil class">
    <div role="row">
      <span role="columnheader" class="available"><KindTag kind={:dig}/></span>
      <span role="columnheader"><span class="sr-only">"Soil class"</span></span>
      <span role="columnheader"><KindTag kind={:fill}/></span>
    </div>
    for it in balance {
      <div role="row" class="class">
        <span role="cell" class="available dig">
          <Bar loads={it.available} longest={@longest}/>
        </span>
        <span role="rowheader"><SoilTag soil={it.soil}/></span>
        <span role="cell" class="fill"><Bar loads={it.wanted} longest={@longest}/></span>
      </div>
    }
  </div>
}

view Bar(loads: Int, longest: Int) {
  <i style.width="{loads * 100 / longest}%"></i>
  <span class.muted={loads == 0}>{loads.with_commas()}</span>
}
