// What each person should look at first.
import time { Date }
import server/backend { Now, ServerZone, User }
import ../share/posting { Kind }
import ../share/soil { Soil }
import ./access
import ./deals { DealSummary }
import ./matches
import ./review_queue
import ./site { Site }
import ./sites { SiteLink, SiteSummary }
import ./state { State }
import ./today { today_in }
import ./trucks

// The counts in the navigation. `offers` includes changes.
pub data Waiting { offers: Int, reviews: Int }

export query waiting(user: User, db: State, now: Now, zone: ServerZone) -> Waiting {
  today = today_in(zone, now)
  Waiting {
    offers: own_deals(db, user, today).count(deal => deal.stage.needs_my_answer()),
    reviews: review_queue.to_review(db, user, today).size,
  }
}

pub data OwnSite { site: SiteSummary, is_over: Bool, matches: Int }

// The loads that the sites on the board have left, by the class that each has or asks for.
pub data Balance { key soil: Soil, available: Int, wanted: Int }

// `to_look_at` has the offers and changes to answer, and the deals that ended early and would still
// be running.
pub data Overview {
  today: Date,
  loads_today: Int,
  loads_in_seven_days: Int,
  to_look_at: List<DealSummary>,
  to_review: List<SiteSummary>,
  conflict_of_interest: Text?,
  held: List<SiteLink>,
  own_sites: List<OwnSite>,
  balance: List<Balance>,
}

export query all(user: User, db: State, now: Now, zone: ServerZone) -> Overview {
  today = today_in(zone, now)
  hauls = trucks.seven_days(db, user, today, today)
  Overview {
    today,
    loads_today: hauls.filter(haul => haul.day == today).sum(haul => haul.loads),
    loads_in_seven_days: hauls.sum(haul => haul.loads),
    to_look_at: own_deals(db, user, today).filter(deal => {
      deal.stage.needs_my_answer()
        or (deal.standing is :stopped | :called_off
          and deal.last_day is some(last)
          and last >= today)
    }),
    to_review: review_queue.to_review(db, user, today),
    conflict_of_interest: access.conflict_of_interest(db, user.id),
    held: access.held_site_ids(db, user).map(id => sites.link(db, user, id, db.saved_site(id))),
    own_sites: own_sites(db, user, today),
    balance: balance(access.sites_on_board(db, user, today).values()),
  }
}

fn own_deals(db: State, user: User, today: Date) -> List<DealSummary> {
  access.own_deals(db, user).map((id, deal) => deals.summary(db, user, id, deal, today))
}

fn own_sites(db: State, user: User, today: Date) -> List<OwnSite> {
  found = matches.find(db, user, today, (_, site) => access.manages(user, site))
  own = access.own_sites(db, user).map((id, site) => OwnSite {
    site: sites.summary(db, user, id, site, today),
    is_over: site.diary.limits.plan.last_day <= today,
    matches: found.count(it => it.dig.id == id or it.fill.id == id),
  })

  own.sorted_by(it => (it.is_over or it.site.is_taken_down, it.site.posting.plan.first_day))
}

fn balance(on_board: [Site]) -> List<Balance> {
  Soil.all.map(soil => Balance {
    soil,
    available: left_at(on_board, :dig, soil),
    wanted: left_at(on_board, :fill, soil),
  })
}

fn left_at(on_board: [Site], kind: Kind, soil: Soil) -> Int {
  on_board.sum(site => if site.kind == kind and site.soil == soil { site.diary.left() } else { 0 })
}
