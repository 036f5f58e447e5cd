// The working behind a match, for any dig and any fill.
import time { Date }
import server/backend { Now, ServerZone, User }
import ../share/posting { Kind }
import ../share/room { Room }
import ./access
import ./pair { Pair, is_most_between }
import ./sites { SiteDay, SiteSummary }
import ./state { State }
import ./today { today_in }

pub data PairDay { key day: Date, dig: SiteDay, fill: SiteDay }

// `obstacle` says why the sites can't make a deal, and `my_side` is the one that the user manages.
pub data Comparison {
  dig: SiteSummary,
  fill: SiteSummary,
  obstacle: Text?,
  room: Room,
  days: List<PairDay>,
  my_side: Kind?,
  open_deal_id: Text?,
}

export query one(
  user: User,
  db: State,
  now: Now,
  zone: ServerZone,
  dig_id: Text,
  fill_id: Text,
) -> Comparison {
  claim if succeeds {
    db.sites.row(dig_id) is some(dig)
      and db.sites.row(fill_id) is some(fill)
      and if db.approvals.row(fill_id)?.soils.has(dig.soil) == true {
        is_most_between(result.room.most(), dig.diary, fill.diary, today_in(zone, now))
      } else {
        result.room.most() == 0
      }
  }

  compare(db, user, access.pair(db, user, dig_id, fill_id), today_in(zone, now))
}

pub fn compare(db: State, user: User, pair: Pair, today: Date) -> Comparison {
  Comparison {
    dig: sites.summary(db, user, pair.dig_id, pair.dig, today),
    fill: sites.summary(db, user, pair.fill_id, pair.fill, today),
    obstacle: pair.obstacle().map(obstacle => pair.explain(obstacle)),
    room: pair.room(today),
    days: days_to_show(pair, today).map(day => PairDay {
      day,
      dig: sites.site_day(pair.dig, day),
      fill: sites.site_day(pair.fill, day),
    }),
    my_side: access.side_of(user.id, pair),
    open_deal_id: access.open_deal_id(db, user, pair),
  }
}

// A few days on each side show where one site starts or stops.
const margin_days = 3

// The days from tomorrow on when both sites' dates overlap, with a margin.
fn days_to_show(pair: Pair, today: Date) -> List<Date> {
  (dig, fill) = (pair.dig.diary.limits.plan, pair.fill.diary.limits.plan)
  (start, end) = (max(dig.first_day, fill.first_day), min(dig.last_day, fill.last_day))
  if start > end or end <= today { return [] }
  first = max(start.plus_days(-margin_days) else start, min(dig.first_day, fill.first_day))
  last = min(end.plus_days(margin_days) else end, max(dig.last_day, fill.last_day))
  first.through(last).filter(day => day > today)
}
