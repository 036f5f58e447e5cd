import calls { Edit }
import sim
import test_tabs { css }
import server/scenarios { TestClient, checkpoint, kill, start, wait }
import ../share/posting { Posting }
import ./deals
import ./examples { march, terms_for, three_week_site }
import ./main { play }
import ./matches
import ./moves {
  accepting, accepting_change, approving, calling_off, changing, closing, handing_over, has_worked,
  listing, proposing, race, writing,
}
import ./observing { everyone, mail_after, mail_to, words_for }
import ./overview
import ./people
import ./scene { Scene, scene_with_deal }
import ./sites
import ./trucks
import ./users { id_of }

with scenarios

fn deals_count(manager: TestClient) -> Int { manager.send(Server.overview.waiting()).offers }

fn trucks_of(manager: TestClient) -> Int {
  manager.send(Server.trucks.week(march(8))).hauls.sum(haul => haul.loads)
}

fn has_nothing(manager: TestClient) -> Bool {
  manager.send(Server.overview.all()).own_sites.is_empty()
    and manager.send(Server.deals.list()).is_empty()
    and manager.send(Server.matches.list()).is_empty()
    and trucks_of(manager) == 0
}

test "a site and its deals, matches and trucks go to its new manager" with test_tabs {
  play(() => {
    (scene, deal, _) = scene_with_deal()
    Scene { ann, bo, dee, basin, .. } = scene
    since = checkpoint()
    expect mail_after(() => scene.hand(basin, "dee")).map(it => it.heading())
      == ["ann: Your site was handed over", "dee: A site was handed to you"]
    link = "https://app.example/sites/{basin}"
    expect mail_to("dee", since) == [
      "Basin\n\nA consultant has handed this site to you, with its deals and any open offers or changes.\n\n{link}\n",
    ]
    expect mail_to("ann", since) == [
      "Basin\n\nA consultant has handed this site to another manager, who takes over its deals.\n\n{link}\n",
    ]
    kill()
    start([])

    expect bo.send(Server.sites.board()).map(site => "{site.posting.name}: {site.manager}").sorted()
      == ["Basin: dee", "Levee: bo", "Park: cy"]
    expect bo.open_tab("/deals/{deal}").is_visible("From dee to bo")
    expect dee.open_tab("/").texts(css(".cards > *"))
      == ["Dirt available Clay Basin Mar 8 – Mar 26, 2027 50 of 100 loads agreed 2 matches"]
    expect trucks_of(dee) == 50
    expect dee.send(Server.matches.list()).map(it => "{it.fill.name}: {it.loads}").sorted()
      == ["Levee: 50", "Park: 50"]

    renaming = Server.sites.update(basin, Edit.of(three_week_site("Basin", 100), Posting {
      ..three_week_site("Basin", 100),
      name: "Pond",
    }))

    expect has_nothing(ann)
    expect ann.send(renaming) fails e and e.kind is :forbidden
    expect ann.send(listing(ann, basin, false)) fails e and e.kind is :forbidden
    expect dee.send(renaming).name == "Pond"
  })
}

test "the new manager answers the offer and the change that waited for the old one" {
  play(() => {
    (scene, deal, park) = scene_with_deal()
    Scene { ann, bo, cy, dee, basin, .. } = scene
    offer = cy.send(proposing(cy, basin, park, terms_for(5, first: 15, last: 19)))
    bo.send(changing(bo, deal, [(10, 0), (22, 10)]))
    stale = [accepting(ann, offer), accepting_change(ann, deal)]
    expect deals_count(ann) == 2

    scene.hand(basin, "dee")
    expect deals_count(ann) == 0 and deals_count(dee) == 2
    for call in stale { expect ann.send(call) fails e and e.kind is :not_found }
    dee.send(accepting(dee, offer))
    dee.send(accepting_change(dee, deal))
    expect scene.booked(basin) == 75
  })
}

test "a disabled manager's offer still waits for its answer" {
  play(() => {
    (scene, _, park) = scene_with_deal()
    Scene { ann, cy, dee, basin, .. } = scene
    offer = ann.send(proposing(ann, basin, park, terms_for(4, first: 15, last: 19)))
    wait(1m)
    scene.set_disabled("ann", true)
    expect mail_after(() => scene.hand(basin, "dee")).map(it => it.heading())
      == ["dee: A site was handed to you"]
    expect deals_count(cy) == 1 and deals_count(dee) == 0
    expect dee.send(accepting(dee, offer)) fails e and e.kind is :forbidden
    expect mail_after(() => cy.send(accepting(cy, offer))).map(it => it.heading())
      == ["dee: Your offer was accepted"]
    expect scene.booked(basin) == 70
  })
}

test "only a consultant hands a site over, and only to a manager who can take it" {
  play(() => {
    (scene, _, _) = scene_with_deal()
    Scene { ann, cy, eve, basin, .. } = scene
    eve.send(Server.people.invite("flo", "flo@example.com", :manager))
    wait(1m)
    since = checkpoint()
    for manager in [ann, cy] {
      expect manager.send(handing_over(eve, basin, "dee")) fails e
        and e.message == "Only a consultant who doesn't manage the site can hand it over."
    }

    scene.set_disabled("dee", true)
    for (name, reason) in [
      ("eve", "You can't hand a site to yourself."),
      ("admin", "Admin is a consultant, and only a site manager can take a site over."),
      ("ann", "ann already manages this site."),
      ("flo", "flo hasn't accepted their invitation yet."),
      ("dee", "dee's account is disabled."),
    ] {
      expect scene.hand(basin, name) fails e and e.message == reason
    }

    seen = Seen.of(Tenure { site_id: basin, manager_id: id_of(eve, "ann") })
    expect eve.send(Server.handovers.hand_over(seen, "nobody")) fails e
      and e.message == "There's no such person."
    expect scene.manager_of(basin) == "ann"
    expect everyone.all(name => mail_to(name, since).is_empty())
  })
}

test "a hold, a take-down, an approval and a review's figures stay with the site" with test_tabs {
  play(() => {
    (scene, _, _) = scene_with_deal()
    Scene { bo, dee, eve, levee, .. } = scene
    larger = Edit.of(three_week_site("Levee", 100), three_week_site("Levee", 150))
    _ = bo.send(Server.sites.update(levee, larger))
    bo.send(listing(bo, levee, false))
    eve.send(listing(eve, levee, false))
    scene.hand(levee, "dee")
    expect eve.open_tab("/").texts(css(".held tbody tr")) == ["Levee Levee Lane dee"]

    expect not dee.send(Server.sites.one(levee)).is_listed
    dee.send(listing(dee, levee, true))
    expect not dee.send(Server.sites.board()).any(site => site.id == levee)
    eve.send(listing(eve, levee, true))
    site = dee.send(Server.sites.board()).first_where(site => site.id == levee) else never
    expect site.review?.decision.soils == some([:clay]) and site.booked == 50
    expect dee.open_tab("/sites/{levee}").screen().contains("Grown since its review")
  })
}

test "a site can be handed back, with what was done meanwhile" {
  play(() => {
    (scene, deal, _) = scene_with_deal()
    Scene { ann, bo, dee, basin, .. } = scene
    scene.hand(basin, "dee")
    wait(24h * 9)
    dee.send(changing(dee, deal, [(9, 6)]))
    expect mail_after(() => bo.send(accepting_change(bo, deal))).map(it => it.heading())
      == ["dee: Your change was accepted"]
    expect scene.booked(basin) == 46

    scene.hand(basin, "ann")
    ann.send(calling_off(ann, deal))
    expect ann.send(Server.deals.one(deal)).summary.loads == 26 and scene.booked(basin) == 26
    expect has_nothing(dee)
  })
}

test "a site that's over can be handed over, and its old manager keeps their others" {
  play(() => {
    (scene, deal, _) = scene_with_deal()
    Scene { ann, bo, dee, basin, .. } = scene
    _ = ann.send(Server.sites.post(:dig, three_week_site("Pond", 10)))
    ann.send(changing(ann, deal, [(12, 9)]))
    wait(24h * 27)
    scene.hand(basin, "dee")
    expect ann.send(Server.overview.all()).own_sites.map(it => copy it.site.posting.name)
      == ["Pond"]
    expect dee.send(Server.deals.one(deal)).summary.stage is :change_sent
    dee.send(changing(dee, deal, [(12, 7)]))
    bo.send(accepting_change(bo, deal))
    expect scene.booked(basin) == 47
  })
}

test "a manager who is made a consultant can't hand over their own site, but another can" {
  play(() => {
    (scene, _, _) = scene_with_deal()
    Scene { ann, eve, basin, levee, .. } = scene
    scene.make_consultant("ann")
    expect ann.send(handing_over(eve, basin, "dee")) fails e and e.kind is :forbidden
    ann.send(handing_over(ann, levee, "cy"))
    scene.hand(basin, "dee")
  })
}

test "a manager who is made a consultant does no reviews, even once their site is handed over" {
  play(() => {
    (scene, _, park) = scene_with_deal()
    Scene { bo, eve, levee, .. } = scene
    scene.make_consultant("bo")
    scene.hand(levee, "dee")
    for fill in [levee, park] {
      expect bo.send(approving(bo, fill, [:made_ground])) fails e
        and e.message == "You have managed a site, so other consultants have to do the reviews."
    }

    _ = eve.send(approving(eve, levee, [:clay, :rock]))
  })
}

test "a consultant whose screen is out of date doesn't undo another's handover" {
  play(() => {
    (scene, _, _) = scene_with_deal()
    stale = handing_over(scene.eve, scene.basin, "cy")
    scene.hand(scene.basin, "dee")
    expect scene.admin.send(stale) fails e and e.code == "changed_elsewhere"
    expect scene.manager_of(scene.basin) == "dee"
  })
}

type Fate = open | agreed | finished | called_off | stopped | declined | withdrawn | lapsed

test "a site can't go to the other manager of a deal or an open offer, but a closed offer is no bar" {
  (fate, is_dig) = (each(Fate.all), each(true, false))
  play(() => {
    (scene, _, park) = scene_with_deal()
    Scene { ann, cy, eve, basin, .. } = scene
    id = ann.send(proposing(ann, basin, park, terms_for(2, last: 12)))
    if fate is :agreed | :finished | :called_off | :stopped { cy.send(accepting(cy, id)) }
    match fate {
      :open | :agreed => {}
      :finished => wait(24h * 14)
      :called_off => cy.send(calling_off(cy, id))
      :stopped | :lapsed => _ = eve.send(approving(eve, park, []))
      :declined => cy.send(closing(cy, id))
      :withdrawn => ann.send(closing(ann, id))
    }

    (site, to, other) = if is_dig { (basin, "cy", "Park") } else { (park, "ann", "Basin") }
    if fate is :declined | :withdrawn | :lapsed {
      scene.hand(site, to)
      expect scene.manager_of(site) == to
    } else {
      expect scene.hand(site, to) fails e
        and e.message
          == "{to} manages {other}, which has a deal or an open offer with this site. Nobody can be on both sides of one."
    }
  })
}

// ## Races

test "of two handovers at once, only one is made" (seed: sim.Seed) {
  play(() => {
    (scene, _, _) = scene_with_deal()
    Scene { eve, admin, basin, levee, .. } = scene

    // Either both are for one site, or together they would give Dee both sides of a deal.
    (site, to) = each((basin, "cy"), (levee, "dee"))
    replies = race(seed, [
      eve.new_call(handing_over(eve, basin, "dee")),
      admin.new_call(handing_over(admin, site, to)),
    ])

    expect replies.count(has_worked) == 1 and replies.all(reply => reply.status() < 500)
    expect (scene.manager_of(basin) == "dee") == has_worked(replies[0])
    expect (scene.manager_of(site) == to) == has_worked(replies[1])
  })
}

test "a site isn't both handed to someone and offered a deal by them" (seed: sim.Seed) {
  play(() => {
    (scene, _, park) = scene_with_deal()
    Scene { cy, eve, basin, .. } = scene
    replies = race(seed, [
      eve.new_call(handing_over(eve, basin, "cy")),
      cy.new_call(proposing(cy, basin, park, terms_for(2))),
    ])

    expect replies.count(has_worked) == 1 and replies.all(reply => reply.status() < 500)
  })
}

test "what the old manager does during a handover is made in full or not at all" (seed: sim.Seed) {
  play(() => {
    (scene, deal, _) = scene_with_deal()
    Scene { ann, bo, dee, eve, basin, .. } = scene
    bo.send(changing(bo, deal, [(22, 10)]))
    replies = race(seed, [
      eve.new_call(handing_over(eve, basin, "dee")),
      ann.new_call(accepting_change(ann, deal)),
      ann.new_call(writing(ann, deal, "Goodbye.")),
    ])

    expect has_worked(replies[0])
      and replies.all(reply => has_worked(reply) or reply.status() == 404)
    expect scene.manager_of(basin) == "dee" and words_for(dee, deal).is_empty()
    expect (scene.booked(basin), deals_count(dee))
      == if has_worked(replies[1]) { (60, 0) } else { (50, 1) }
    expect words_for(bo, deal).size == if has_worked(replies[2]) { 1 } else { 0 }
  })
}
