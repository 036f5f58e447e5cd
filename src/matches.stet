// Which sites could exchange soil, and how much.
import fields
import time { Date }
import server/backend { Now, ServerZone, User }
import ../share/room { Room }
import ../share/soil { Soil }
import ./access
import ./pair { obstacle_between }
import ./site { Site }
import ./sites { SiteLink }
import ./state { State }
import ./today { today_in }

// `loads` is the most that could move, and `days` is how many days both sites have room on.
pub data Match {
  dig: SiteLink,
  fill: SiteLink,
  soil: Soil,
  is_asked_for: Bool,
  loads: Int,
  days: Int,
  first_day: Date,
  last_day: Date,
}

pub Match is fields.Fields

export query for_site(user: User, db: State, now: Now, zone: ServerZone, id: Text) -> List<Match> {
  find(db, user, today_in(zone, now), site => site.id == id)
}

// A manager gets their own sites' matches, and a consultant gets everyone's.
export query list(user: User, db: State, now: Now, zone: ServerZone) -> List<Match> {
  find(db, user, today_in(zone, now), site => site.is_mine or access.is_consultant(user))
}

// A site's room is worked out once, however many others it's compared with.
data Candidate { link: SiteLink, site: Site, room: Room }

// Returns the matches that have a wanted site on either side. Those with the soil that the fill
// asked for come first, and then the largest.
pub fn find(db: State, user: User, today: Date, is_wanted: fn(SiteLink) -> Bool) -> List<Match> {
  candidates = access.sites_on_board(db, user, today).map((id, site) => Candidate {
    link: sites.link(db, user, id, site),
    site,
    room: site.diary.room(today),
  })

  var found = List<Match>()
  for fill in candidates {
    if fill.site.kind is not :fill { continue }
    approved = db.approved_for(fill.link.id)
    for dig in candidates {
      if dig.site.kind is not :dig or not (is_wanted(dig.link) or is_wanted(fill.link)) { continue }
      if match_between(dig, fill, approved) is some(one) { found.push(one) }
    }
  }

  found.sort_by(it => (not it.is_asked_for, -it.loads))
  found
}

fn match_between(dig: Candidate, fill: Candidate, approved: [Soil]) -> Match? {
  claim if result is some(found) { approved.has(found.soil) and found.soil == dig.site.soil }

  if obstacle_between(dig.site, fill.site, approved) is not none { return none }
  shared = dig.room.shared_with(fill.room)
  terms = try shared.fullest_terms()
  Match {
    dig: dig.link,
    fill: fill.link,
    soil: dig.site.soil,
    is_asked_for: dig.site.soil == fill.site.soil,
    loads: shared.most(),
    days: shared.by_day.size,
    first_day: terms.first_day,
    last_day: terms.last_day,
  }
}
