// The small labels that say what a site, a soil or a deal is.
import icons { Icon }
import ../../share/posting { Kind }
import ../../share/soil { Soil }
import ../../share/stage { Stage }
import ../../src/sites { SiteLink }

pub view KindTag(kind: Kind) {
  <span class="kind {kind.name}">
    if kind is :dig {
      <Icon name={icons.arrow_up_from_line}/>
    } else {
      <Icon name={icons.arrow_down_to_line}/>
    }
    {kind.label}
  </span>
}

pub view SiteName(site: SiteLink, shows_location: Bool = false) {
  <div class="two-lines">
    <strong>{site.name}</strong>
    <small>
      if shows_location { "{site.location} · " }
      if site.is_mine { "Your site" } else { {site.manager} }
    </small>
  </div>
}

// A dig and a fill, each linked to its own page.
pub view Route(dig_id: Str, dig: Str, fill_id: Str, fill: Str) {
  <a class="route dig" href="/sites/{dig_id}">{dig}</a>
  " → "
  <a class="route fill" href="/sites/{fill_id}">{fill}</a>
}

pub view StageBadge(stage: Stage) { <span class="badge {stage.tone}">{stage.label}</span> }

pub view SoilTag(soil: Soil) {
  <span class="soil"><Swatch soil={soil}/>{soil.label}</span>
}

// Each class has its own hatching, as in a borehole log, so that color isn't all that tells them
// apart.
pub view Swatch(soil: Soil) { <span class="swatch {soil.name}" aria-hidden="true"></span> }
