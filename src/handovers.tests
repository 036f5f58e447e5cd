// The tests whose titles begin with a number are the cases from the ticket for handovers.
import calls { Edit }
import sim
import test_tabs { css }
import server/scenarios { TestClient, checkpoint, kill, start, wait }
import ../share/plan { TotalLoads }
import ../share/posting { Posting }
import ./deals
import ./examples { march, plan_for, posting_for, terms_for }
import ./main { play }
import ./matches
import ./moves {
  accepting, accepting_change, approving, calling_off, changing, closing, handing_over, has_worked,
  listing, proposing, race, writing,
}
import ./observing { everyone, mail_after, mail_to, words_for }
import ./overview
import ./people
import ./scene { approved_fill }
import ./sites
import ./trucks
import ./users { id_of, invited, signed_in }

with scenarios

// Ann's dig, Basin, has 100 loads of clay. Bo's Levee needs 100, and Cy's Park needs 50. `deal` is
// Ann and Bo's, for 10 a day from the 8th to the 12th. Dee has no sites, and Eve is a consultant.
pub data Cast {
  ann: TestClient,
  bo: TestClient,
  cy: TestClient,
  dee: TestClient,
  eve: TestClient,
  basin: Text,
  levee: Text,
  park: Text,
  deal: Text,
}

fn site_of(name: Str, total: TotalLoads) -> Posting {
  posting_for(name, plan_for(8, 26, 12, total))
}

pub fn set_cast() -> Cast {
  [ann, bo, cy, dee] = ["ann", "bo", "cy", "dee"].map(name => invited(name)) else never
  eve = invited("eve", :consultant)
  basin = ann.send(Server.sites.post(:dig, site_of("Basin", 100)))
  levee = approved_fill(bo, eve, site_of("Levee", 100), [:clay])
  park = approved_fill(cy, eve, site_of("Park", 50), [:clay])
  deal = ann.send(proposing(ann, basin, levee, terms_for(10, first: 8, last: 12)))
  bo.send(accepting(bo, deal))
  Cast { ann, bo, cy, dee, eve, basin, levee, park, deal }
}

pub fn Cast.hand(self, site_id: Str, to: Str) { @eve.send(handing_over(@eve, site_id, to)) }

pub fn Cast.manager_of(self, site_id: Str) -> Text {
  copy @eve.send(Server.sites.one(site_id)).site.manager
}

pub fn Cast.booked(self, site_id: Str) -> Int { @eve.send(Server.sites.one(site_id)).site.booked }

fn Cast.set_disabled(self, name: Str, is_disabled: Bool) {
  @eve.send(Server.people.set_disabled(id_of(@eve, name), is_disabled))
}

fn deals_count(manager: TestClient) -> Int { manager.send(Server.overview.waiting()).offers }

fn trucks_of(manager: TestClient) -> Int {
  manager.send(Server.trucks.week(march(8))).hauls.sum(haul => haul.loads)
}

fn has_nothing(manager: TestClient) -> Bool {
  manager.send(Server.overview.all()).own_sites.is_empty()
    and manager.send(Server.deals.list()).is_empty()
    and manager.send(Server.matches.list()).is_empty()
    and trucks_of(manager) == 0
}

test "1. a site and its deals, matches and trucks go to its new manager" with test_tabs {
  play(() => {
    cast = set_cast()
    Cast { ann, bo, dee, basin, deal, .. } = cast
    since = checkpoint()
    expect mail_after(() => cast.hand(basin, "dee")).map(it => it.heading())
      == ["ann: Your site was handed over", "dee: A site was handed to you"]
    link = "https://app.example/sites/{basin}"
    expect mail_to("dee", since) == [
      "Basin\n\nA consultant has handed this site to you, with its deals and any open offers or changes.\n\n{link}\n",
    ]
    expect mail_to("ann", since) == [
      "Basin\n\nA consultant has handed this site to another manager, who takes over its deals.\n\n{link}\n",
    ]
    kill()
    start([])

    expect bo.send(Server.sites.board()).map(site => "{site.posting.name}: {site.manager}").sorted()
      == ["Basin: dee", "Levee: bo", "Park: cy"]
    expect bo.open_tab("/deals/{deal}").is_visible("From dee to bo")
    expect dee.open_tab("/").texts(css(".cards > *"))
      == ["Dirt available Clay Basin Mar 8 – Mar 26, 2027 50 of 100 loads agreed 2 matches"]
    expect trucks_of(dee) == 50
    expect dee.send(Server.matches.list()).map(it => "{it.fill.name}: {it.loads}").sorted()
      == ["Levee: 50", "Park: 50"]

    renaming = Server.sites.update(basin, Edit.of(site_of("Basin", 100), Posting {
      ..site_of("Basin", 100),
      name: "Pond",
    }))

    expect has_nothing(ann)
    expect ann.send(renaming) fails e and e.kind is :forbidden
    expect ann.send(listing(ann, basin, false)) fails e and e.kind is :forbidden
    expect dee.send(renaming).name == "Pond"
  })
}

test "2. the new manager answers the offer and the change that waited for the old one" {
  play(() => {
    cast = set_cast()
    Cast { ann, bo, cy, dee, basin, park, deal, .. } = cast
    offer = cy.send(proposing(cy, basin, park, terms_for(5, first: 15, last: 19)))
    bo.send(changing(bo, deal, [(10, 0), (22, 10)]))
    stale = [accepting(ann, offer), accepting_change(ann, deal)]
    expect deals_count(ann) == 2

    cast.hand(basin, "dee")
    expect deals_count(ann) == 0 and deals_count(dee) == 2
    for call in stale { expect ann.send(call) fails e and e.kind is :not_found }
    dee.send(accepting(dee, offer))
    dee.send(accepting_change(dee, deal))
    expect cast.booked(basin) == 75
  })
}

test "3. a disabled manager's offer still waits for its answer" {
  play(() => {
    cast = set_cast()
    Cast { ann, cy, dee, basin, park, .. } = cast
    offer = ann.send(proposing(ann, basin, park, terms_for(4, first: 15, last: 19)))
    wait(1m)
    cast.set_disabled("ann", true)
    expect mail_after(() => cast.hand(basin, "dee")).map(it => it.heading())
      == ["dee: A site was handed to you"]
    expect deals_count(cy) == 1 and deals_count(dee) == 0
    expect dee.send(accepting(dee, offer)) fails e and e.kind is :forbidden
    expect mail_after(() => cy.send(accepting(cy, offer))).map(it => it.heading())
      == ["dee: Your offer was accepted"]
    expect cast.booked(basin) == 70
  })
}

test "4. only a consultant hands a site over, and only to a manager who can take it" {
  play(() => {
    cast = set_cast()
    Cast { ann, cy, eve, basin, .. } = cast
    eve.send(Server.people.invite("flo", "flo@example.com", :manager))
    wait(1m)
    since = checkpoint()
    for manager in [ann, cy] {
      expect manager.send(handing_over(eve, basin, "dee")) fails e
        and e.message == "Only a consultant who doesn't manage the site can hand it over."
    }

    cast.set_disabled("dee", true)
    for (name, reason) in [
      ("eve", "You can't hand a site to yourself."),
      ("admin", "Admin is a consultant, and only a site manager can take a site over."),
      ("ann", "ann already manages this site."),
      ("flo", "flo hasn't accepted their invitation yet."),
      ("dee", "dee's account is disabled."),
    ] {
      expect cast.hand(basin, name) fails e and e.message == reason
    }

    seen = Seen.of(Tenure { site_id: basin, manager_id: id_of(eve, "ann") })
    expect eve.send(Server.handovers.hand_over(seen, "nobody")) fails e
      and e.message == "There's no such person."
    expect cast.manager_of(basin) == "ann"
    expect everyone.all(name => mail_to(name, since).is_empty())
  })
}

test "5. a hold, a take-down, an approval and a review's figures stay with the site"
    with test_tabs {
  play(() => {
    cast = set_cast()
    Cast { bo, dee, eve, levee, .. } = cast
    _ = bo.send(Server.sites.update(levee, Edit.of(site_of("Levee", 100), site_of("Levee", 150))))
    bo.send(listing(bo, levee, false))
    eve.send(listing(eve, levee, false))
    cast.hand(levee, "dee")
    expect eve.open_tab("/").texts(css(".held tbody tr")) == ["Levee Levee Lane dee"]

    expect not dee.send(Server.sites.one(levee)).is_listed
    dee.send(listing(dee, levee, true))
    expect not dee.send(Server.sites.board()).any(site => site.id == levee)
    eve.send(listing(eve, levee, true))
    site = dee.send(Server.sites.board()).first_where(site => site.id == levee) else never
    expect site.review?.decision.soils == some([:clay]) and site.booked == 50
    expect dee.open_tab("/sites/{levee}").screen().contains("Grown since its review")
  })
}

test "6. a site can be handed back, with what was done meanwhile" {
  play(() => {
    cast = set_cast()
    Cast { ann, bo, dee, basin, deal, .. } = cast
    cast.hand(basin, "dee")
    wait(24h * 9)
    dee.send(changing(dee, deal, [(9, 6)]))
    expect mail_after(() => bo.send(accepting_change(bo, deal))).map(it => it.heading())
      == ["dee: Your change was accepted"]
    expect cast.booked(basin) == 46

    cast.hand(basin, "ann")
    ann.send(calling_off(ann, deal))
    expect ann.send(Server.deals.one(deal)).summary.loads == 26 and cast.booked(basin) == 26
    expect has_nothing(dee)
  })
}

test "a site that's over can be handed over, and its old manager keeps their others" {
  play(() => {
    cast = set_cast()
    Cast { ann, bo, dee, basin, deal, .. } = cast
    _ = ann.send(Server.sites.post(:dig, site_of("Pond", 10)))
    ann.send(changing(ann, deal, [(12, 9)]))
    wait(24h * 27)
    cast.hand(basin, "dee")
    expect ann.send(Server.overview.all()).own_sites.map(it => copy it.site.posting.name)
      == ["Pond"]
    expect dee.send(Server.deals.one(deal)).summary.stage is :change_sent
    dee.send(changing(dee, deal, [(12, 7)]))
    bo.send(accepting_change(bo, deal))
    expect cast.booked(basin) == 47
  })
}

test "a manager who is made a consultant can't hand over their own site, but another can" {
  play(() => {
    cast = set_cast()
    Cast { ann, eve, basin, levee, .. } = cast
    signed_in("admin").send(Server.people.set_role(id_of(eve, "ann"), :consultant))
    expect ann.send(handing_over(eve, basin, "dee")) fails e and e.kind is :forbidden
    ann.send(handing_over(ann, levee, "cy"))
    cast.hand(basin, "dee")
  })
}

test "a manager who is made a consultant does no reviews, even once their site is handed over" {
  play(() => {
    cast = set_cast()
    Cast { bo, eve, levee, park, .. } = cast
    signed_in("admin").send(Server.people.set_role(id_of(eve, "bo"), :consultant))
    cast.hand(levee, "dee")
    for fill in [levee, park] {
      expect bo.send(approving(bo, fill, [:made_ground])) fails e
        and e.message == "You have managed a site, so other consultants have to do the reviews."
    }

    _ = eve.send(approving(eve, levee, [:clay, :rock]))
  })
}

test "a consultant whose screen is out of date doesn't undo another's handover" {
  play(() => {
    cast = set_cast()
    stale = handing_over(cast.eve, cast.basin, "cy")
    cast.hand(cast.basin, "dee")
    expect signed_in("admin").send(stale) fails e and e.code == "changed_elsewhere"
    expect cast.manager_of(cast.basin) == "dee"
  })
}

type Fate = open | agreed | finished | called_off | stopped | declined | withdrawn | lapsed

test "a site can't go to the other manager of a deal or an open offer, but a closed offer is no bar" {
  (fate, is_dig) = (each(Fate.all), each(true, false))
  play(() => {
    cast = set_cast()
    Cast { ann, cy, eve, basin, park, .. } = cast
    id = ann.send(proposing(ann, basin, park, terms_for(2, last: 12)))
    if fate is :agreed | :finished | :called_off | :stopped { cy.send(accepting(cy, id)) }
    match fate {
      :open | :agreed => {}
      :finished => wait(24h * 14)
      :called_off => cy.send(calling_off(cy, id))
      :stopped | :lapsed => _ = eve.send(approving(eve, park, []))
      :declined => cy.send(closing(cy, id))
      :withdrawn => ann.send(closing(ann, id))
    }

    (site, to, other) = if is_dig { (basin, "cy", "Park") } else { (park, "ann", "Basin") }
    if fate is :declined | :withdrawn | :lapsed {
      cast.hand(site, to)
      expect cast.manager_of(site) == to
    } else {
      expect cast.hand(site, to) fails e
        and e.message
          == "{to} manages {other}, which has a deal or an open offer with this site. Nobody can be on both sides of one."
    }
  })
}

// ## Races

test "of two handovers at once, only one is made" (seed: sim.Seed) {
  play(() => {
    (cast, admin) = (set_cast(), signed_in("admin"))
    Cast { eve, basin, levee, .. } = cast

    // Either both are for one site, or together they would give Dee both sides of a deal.
    (site, to) = each((basin, "cy"), (levee, "dee"))
    replies = race(seed, [
      eve.new_call(handing_over(eve, basin, "dee")),
      admin.new_call(handing_over(admin, site, to)),
    ])

    expect replies.count(has_worked) == 1 and replies.all(reply => reply.status() < 500)
    expect (cast.manager_of(basin) == "dee") == has_worked(replies[0])
    expect (cast.manager_of(site) == to) == has_worked(replies[1])
  })
}

test "a site isn't both handed to someone and offered a deal by them" (seed: sim.Seed) {
  play(() => {
    Cast { cy, eve, basin, park, .. } = set_cast()
    replies = race(seed, [
      eve.new_call(handing_over(eve, basin, "cy")),
      cy.new_call(proposing(cy, basin, park, terms_for(2))),
    ])

    expect replies.count(has_worked) == 1 and replies.all(reply => reply.status() < 500)
  })
}

test "what the old manager does during a handover is made in full or not at all" (seed: sim.Seed) {
  play(() => {
    cast = set_cast()
    Cast { ann, bo, dee, eve, basin, deal, .. } = cast
    bo.send(changing(bo, deal, [(22, 10)]))
    replies = race(seed, [
      eve.new_call(handing_over(eve, basin, "dee")),
      ann.new_call(accepting_change(ann, deal)),
      ann.new_call(writing(ann, deal, "Goodbye.")),
    ])

    expect has_worked(replies[0])
      and replies.all(reply => has_worked(reply) or reply.status() == 404)
    expect cast.manager_of(basin) == "dee" and words_for(dee, deal).is_empty()
    expect (cast.booked(basin), deals_count(dee))
      == if has_worked(replies[1]) { (60, 0) } else { (50, 1) }
    expect words_for(bo, deal).size == if has_worked(replies[2]) { 1 } else { 0 }
  })
}
