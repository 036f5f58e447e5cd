// The agreed loads, day by day.
import time { Date }
import server/backend { Now, ServerZone, User }
import ../share/soil { Soil }
import ./access
import ./sites { SiteLink }
import ./state { State }
import ./today { today_in }

// One deal's loads on one day. They still count on the day that their approval is withdrawn, but
// the gate needs to know.
pub data Haul {
  day: Date,
  deal_id: Text,
  dig: SiteLink,
  fill: SiteLink,
  soil: Soil,
  loads: Int,
  lost_approval: Bool,
}

pub data Week { today: Date, monday: Date, hauls: List<Haul> }

// The week that has `day` in it, or else this one.
export query week(user: User, db: State, now: Now, zone: ServerZone, day: Date?) -> Week {
  claim if succeeds {
    every haul in result.hauls { is_safe_to_list(haul, db, today_in(zone, now)) }
  }

  today = today_in(zone, now)
  monday = (day else today).monday()
  Week { today, monday, hauls: seven_days(db, user, monday, today) }
}

// In date order.
pub fn seven_days(db: State, user: User, first: Date, today: Date) -> List<Haul> {
  claim if succeeds {
    every haul in result { is_safe_to_list(haul, db, today) }
  }

  var found = List<Haul>()
  for deal_id, deal in access.deals(db, user) {
    booking = deal.booking() else continue
    days = booking.keys().filter(day => 0 <= time.days_between(first, day) < 7)
    if days.is_empty() { continue }
    pair = access.pair(db, user, deal.dig_id, deal.fill_id)
    dig = sites.link(db, user, pair.dig_id, pair.dig)
    fill = sites.link(db, user, pair.fill_id, pair.fill)
    for day in days {
      found.push(Haul {
        day,
        deal_id,
        dig,
        fill,
        soil: pair.dig.soil,
        loads: booking[day],
        lost_approval: deal.status == :stopped(day)
          or (day >= today and not pair.approved.has(pair.dig.soil)),
      })
    }
  }

  found.sorted_by(haul => haul.day)
}

// The gate is never told to expect unapproved soil without a warning.
spec fn is_safe_to_list(haul: Haul, db: State, today: Date) -> Bool {
  haul.day < today
    or haul.lost_approval
    or db.approvals.row(haul.fill.id)?.soils.has(haul.soil) == true
}
