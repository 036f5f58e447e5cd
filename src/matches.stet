// Which sites could exchange soil, and how much.
import fields
import time { Date }
import server/backend { Now, ServerZone, User }
import ../share/room { Room }
import ../share/schedule { Schedule, total_of }
import ../share/soil { Soil }
import ./access
import ./pair
import ./pair { is_most_between, obstacle_between }
import ./site { Site }
import ./sites { SiteLink }
import ./state { State }
import ./today { today_in }

// `loads` is the most that could move, and `days` is how many days both sites have room on.
pub data Match {
  dig: SiteLink,
  fill: SiteLink,
  soil: Soil,
  is_asked_for: Bool,
  loads: Int,
  days: Int,
  first_day: Date,
  last_day: Date,
}

pub Match is fields.Fields

export query for_site(user: User, db: State, now: Now, zone: ServerZone, id: Text) -> List<Match> {
  spec today = today_in(zone, now)
  claim succeeds and every found in result { is_sound(found, db, today) }
  claim succeeds and misses_none(result, db, user, today, (site_id, _) => site_id == id)

  find(db, user, today_in(zone, now), (site_id, _) => site_id == id)
}

// A manager gets their own sites' matches, and a consultant gets everyone's.
export query list(user: User, db: State, now: Now, zone: ServerZone) -> List<Match> {
  spec today = today_in(zone, now)
  claim succeeds and every found in result { is_sound(found, db, today) }
  claim succeeds and misses_none(result, db, user, today, (_, site) => {
    site.manager_id == user.id or access.is_consultant(user)
  })

  find(db, user, today_in(zone, now), (_, site) => {
    access.manages(user, site) or access.is_consultant(user)
  })
}

// A site's room is worked out once, however many others it's compared with.
data Candidate { link: SiteLink, site: Site, room: Room, is_wanted: Bool }

// Returns the matches that have a wanted site on either side. Those with the soil that the fill
// asked for come first, and then the largest.
pub fn find(db: State, user: User, today: Date, is_wanted: fn(Str, Site) -> Bool) -> List<Match> {
  claim every found in result { is_sound(found, db, today) }
  claim misses_none(result, db, user, today, is_wanted)

  board = access.sites_on_board(db, user, today)
  candidates = board.map((id, site) => Candidate {
    link: sites.link(db, user, id, site),
    site,
    room: site.diary.room(today),
    is_wanted: is_wanted(id, site),
  })

  prove every id, site in board {
    any it in candidates { it.link.id == id and it.is_wanted == is_wanted(id, site) }
  }

  var found = matches_among(candidates, db, proof_only(today))
  prove misses_none(found, db, user, today, is_wanted)
  found.sort_by(it => (not it.is_asked_for, -it.loads))
  found
}

// The rooms already allow for today, so only the proofs need it here.
fn matches_among(candidates: [Candidate], db: State, today: ProofOnly<Date>) -> List<Match> {
  proved require every it in candidates {
    identical(db.sites.row(it.link.id), some(it.site)) and it.has_room_on(today)
  }

  claim every found in result { is_sound(found, db, today) }
  claim every fill in candidates {
    every dig in candidates { not is_missing(result, dig, fill, db, today) }
  }

  var found = List<Match>()
  for fills_done, fill in candidates {
    invariant every earlier in found { is_sound(earlier, db, today) }
    invariant every i in 0..fills_done {
      every dig in candidates { not is_missing(found, dig, candidates[i], db, today) }
    }

    if fill.site.kind is not :fill { continue }
    approved = db.approved_for(fill.link.id)
    for digs_done, dig in candidates {
      invariant every earlier in found { is_sound(earlier, db, today) }
      invariant every i in 0..fills_done {
        every other in candidates { not is_missing(found, other, candidates[i], db, today) }
      }

      invariant every i in 0..digs_done { not is_missing(found, candidates[i], fill, db, today) }

      if dig.site.kind is not :dig or not (dig.is_wanted or fill.is_wanted) { continue }
      if match_between(dig, fill, approved, today) is some(one) { found.push(one) }
    }
  }

  found
}

fn match_between(
  dig: Candidate,
  fill: Candidate,
  approved: [Soil],
  today: ProofOnly<Date>,
) -> Match? {
  proved require dig.has_room_on(today) and fill.has_room_on(today)
  claim if result is some(found) {
    found.dig.id == dig.link.id
      and found.fill.id == fill.link.id
      and approved.has(found.soil)
      and found.soil == dig.site.soil
      and found.is_between(dig.site, fill.site, today)
  }

  claim if approved.has(dig.site.soil) and could_exchange(dig.site, fill.site, today) {
    result is not none
  }

  if obstacle_between(dig.site, fill.site, approved) is not none { return none }
  shared = dig.room.shared_with(fill.room)
  proof pair.most_is_exact(shared, dig.site.diary, fill.site.diary, today)
  terms = try shared.fullest_terms()
  Match {
    dig: dig.link,
    fill: fill.link,
    soil: dig.site.soil,
    is_asked_for: dig.site.soil == fill.site.soil,
    loads: shared.most(),
    days: shared.by_day.size,
    first_day: terms.first_day,
    last_day: terms.last_day,
  }
}

// ## What a listed match says

spec fn is_sound(found: Match, db: State, today: Date) -> Bool {
  db.sites.row(found.dig.id) is some(dig)
    and db.sites.row(found.fill.id) is some(fill)
    and (dig.kind, fill.kind) == (:dig, :fill)
    and found.soil == dig.soil
    and db.approvals.row(found.fill.id)?.soils.has(dig.soil) == true
    and found.is_between(dig, fill, today)
}

spec fn Match.is_between(self, dig: Site, fill: Site, today: Date) -> Bool {
  opaque
  (dig.is_listed and not dig.is_held)
    and (fill.is_listed and not fill.is_held)
    and dig.manager_id != fill.manager_id
    and @loads > 0
    and is_most_between(@loads, dig.diary, fill.diary, today)
    and is_shared(@first_day, dig, fill, today)
    and is_shared(@last_day, dig, fill, today)
    and every day: Date {
      if is_shared(day, dig, fill, today) { @first_day <= day <= @last_day }
    }
}

spec fn is_shared(day: Date, dig: Site, fill: Site, today: Date) -> Bool {
  day > today and dig.diary.free_on(day) > 0 and fill.diary.free_on(day) > 0
}

spec fn Candidate.has_room_on(self, today: Date) -> Bool {
  opaque
  (every wanted: Schedule { @room.holds(wanted) == @site.diary.could_take(wanted, today) })
    and every day: Date {
      @room.on(day) == if day > today { @site.diary.free_on(day) } else { 0 }
    }
}

// ## Which matches are listed

spec fn misses_none(
  found: [Match],
  db: State,
  user: User,
  today: Date,
  is_wanted: fn(Str, Site) -> Bool,
) -> Bool {
  board = access.sites_on_board(db, user, today)
  every dig_id, dig in board {
    every fill_id, fill in board {
      if (is_wanted(dig_id, dig) or is_wanted(fill_id, fill))
          and could_deal(db, dig_id, fill_id, today) {
        has_match(found, dig_id, fill_id)
      }
    }
  }
}

spec fn has_match(found: [Match], dig_id: Str, fill_id: Str) -> Bool {
  any it in found { it.dig.id == dig_id and it.fill.id == fill_id }
}

spec fn could_deal(db: State, dig_id: Str, fill_id: Str, today: Date) -> Bool {
  db.sites.row(dig_id) is some(dig)
    and db.sites.row(fill_id) is some(fill)
    and (dig.kind, fill.kind) == (:dig, :fill)
    and db.approvals.row(fill_id)?.soils.has(dig.soil) == true
    and could_exchange(dig, fill, today)
}

spec fn could_exchange(dig: Site, fill: Site, today: Date) -> Bool {
  opaque
  (dig.is_listed and not dig.is_held)
    and (fill.is_listed and not fill.is_held)
    and dig.manager_id != fill.manager_id
    and any wanted: Schedule {
      total_of(wanted) > 0
        and dig.diary.could_take(wanted, today)
        and fill.diary.could_take(wanted, today)
    }
}

spec fn is_missing(
  found: [Match],
  dig: Candidate,
  fill: Candidate,
  db: State,
  today: Date,
) -> Bool {
  (dig.is_wanted or fill.is_wanted)
    and could_deal(db, dig.link.id, fill.link.id, today)
    and not has_match(found, dig.link.id, fill.link.id)
}
