import calls { Edit, Seen }
import server/access_test { Customer }
import server/scenarios { TestClient, anonymous }
import server/two_worlds
import ../share/room { Room, Terms }
import ./changes
import ./comparisons
import ./deal { Offer }
import ./endings
import ./examples { figures_for, in_march, march, plan_for, posting_for, terms_for }
import ./main { play }
import ./moves {
  accepting, accepting_change, calling_off, changing, closing, closing_change, countering,
  handing_over, proposing, seen_deal, writing,
}
import ./negotiation { Position }
import ./people
import ./scene { Scene, approved_fill, set_scene }
import ./sites
import ./thread { Recipient }
import ./users { id_of, invited, signed_in }

// This fails if a user can see or change what's another's, or use what's only for staff. It finds
// each export by itself. What the app is meant to share is listed here.
test "each route keeps users apart" with scenarios {
  set_time_limit(5m)
  access_test.run(play, set_up_users, [
    :shared("/_calls/account/join"),
    :shared("/_calls/reset/*"),
    :shared("/_calls/comparisons/one"),
    :shared("/_calls/matches/*"),
    :shared("/_calls/sites/board"),
    :shared("/_calls/sites/fills"),
    :shared("/_calls/sites/one"),

    // This has totals from the board. The tests below check that it gives away no offers.
    :shared_reply("/_calls/overview/all"),

    // One of an offer's two sites is always someone else's.
    :shared_input("POST /_calls/negotiation/propose", "dig_id"),
    :shared_input("POST /_calls/negotiation/propose", "fill_id"),
  ])
}

// The test above lets a `:shared` route send anything. This one plays a scene twice, changing only
// a secret, and fails if any route then sends an outsider something different.
test "only staff can tell what a member's email address is" with scenarios {
  set_time_limit(5m)
  two_worlds.run(play, worlds => {
    (admin, bo) = (signed_in("admin"), invited("bo"))
    _ = worlds.secretly_either(
      owner: admin,
      outsiders: [bo, anonymous()],
      () => admin.post_call(Server.people.invite("Ann", "ann@example.com", :manager)),
      () => admin.post_call(Server.people.invite("Ann", "amy@example.com", :manager)),
    )
    meddle(bo, "no-deal")
  })
}

test "another manager can't tell that an offer has been made" with scenarios {
  set_time_limit(5m)
  two_worlds.run(play, worlds => {
    scene = set_scene()
    dee = scene.dee
    offering = proposing(scene.ann, scene.basin, scene.levee, terms_for(5))
    reply = worlds.secretly(
      owner: scene.ann,
      outsiders: [dee, anonymous()],
      () => scene.ann.post_call(offering),
    )
    meddle(dee, reply.body.replace("\"", ""))
    scene.compare_as([dee, anonymous()])
  })
}

test "another manager can't tell that a change has been proposed" with scenarios {
  set_time_limit(5m)
  two_worlds.run(play, worlds => {
    scene = set_scene()
    dee = scene.dee
    id = scene.agree(terms_for(5))
    proposal = changing(scene.ann, id, [(8, 0), (9, 10)])
    _ = worlds.secretly(
      owner: scene.ann,
      outsiders: [dee, anonymous()],
      () => scene.ann.post_call(proposal),
    )
    meddle(dee, id)
    scene.compare_as([dee, anonymous()])
  })
}

test "not even an admin can tell what two managers have written" with scenarios {
  set_time_limit(5m)
  two_worlds.run(play, worlds => {
    scene = set_scene()
    dee = scene.dee
    id = scene.offer(terms_for(5))
    (low, high) =
      (writing(scene.ann, id, "It's $40 a load."), writing(scene.ann, id, "It's $55 a load."))
    _ = worlds.secretly_either(
      owner: scene.bo,
      outsiders: [dee, copy scene.admin],
      () => scene.ann.post_call(low),
      () => scene.ann.post_call(high),
    )
    for outsider in [dee, copy scene.admin] { meddle(outsider, id) }
    scene.compare_as([dee, copy scene.admin])
  })
}

test "a site's new manager can't tell what the old one was sent" with scenarios {
  set_time_limit(5m)
  two_worlds.run(play, worlds => {
    scene = set_scene()
    dee = scene.dee
    (bo, id) = (scene.bo, scene.offer(terms_for(5)))
    (low, high) = (writing(bo, id, "It's $40 a load."), writing(bo, id, "It's $155 a load."))
    _ = worlds.secretly_either(
      owner: bo,
      outsiders: [dee],
      () => bo.post_call(low),
      () => bo.post_call(high),
    )
    scene.hand(scene.basin, "dee")

    scene.compare_as([dee])

    // She makes each move whose arguments two_worlds can't make up.
    dee.send(countering(dee, id, terms_for(4)))
    bo.send(accepting(bo, id))
    dee.send(changing(dee, id, [(8, 1)]))
    dee.send(closing_change(dee, id))
    bo.send(changing(bo, id, [(8, 2)]))
    dee.send(accepting_change(dee, id))
    dee.send(writing(dee, id, "Hello"))
    dee.send(calling_off(dee, id))
  })
}

// This call takes two ids, and a scene has too many for two_worlds to try every pair.
fn Scene.compare_as(self, outsiders: [TestClient]) {
  for outsider in outsiders {
    _ = outsider.post_call(Server.comparisons.one(@basin, @levee))
  }
}

// Tries the calls whose arguments two_worlds can't make up.
fn meddle(outsider: TestClient, id: Str) {
  offer = Offer { side: :dig, terms: terms_for(5), schedule: in_march([(8, 5)]) }
  seen = Seen.of(Position { id, offer, status: :open })
  (room, to) = (Seen.of(Room(offer.schedule, 5)), Seen.of(Recipient { manager_id: "someone" }))
  _ = outsider.post_call(Server.negotiation.counter(seen, room, offer.terms))
  _ = outsider.post_call(Server.negotiation.accept(seen))
  _ = outsider.post_call(Server.negotiation.close(seen))
  _ = outsider.post_call(Server.endings.call_off(seen, to, "No reason"))
  _ = outsider.post_call(Server.thread.write(id, to, "Hello"))
  _ = outsider.post_call(Server.changes.propose(seen, figures_for([(8, 1)])))
  _ = outsider.post_call(Server.changes.accept(seen))
  _ = outsider.post_call(Server.changes.close(seen))
}

// List what a lower role may use after `except`, so that a route that's added later is refused too.
const only_for_admins = """
  /_calls/people/* except /_calls/people/list /_calls/people/invite /_calls/people/withdraw
  /_calls/people/set_disabled
  """

// This is called for each of two users, on one server. If the test can't make an export work, it
// prints a line to add here, and a release waits for that.
fn set_up_users(name: Str) -> Customer {
  (user, signed_out, admin) = (invited(name), invited("old-{name}"), signed_in("admin"))
  expect signed_out.post("/_calls/sign_out", "").status() == 204
  (clerk, leaver) = (invited("clerk-{name}", :consultant), invited("left-{name}", :consultant))
  leaver_id = id_of(admin, "left-{name}")
  partner = invited("partner-{name}")
  set_up_deals(name, user, partner, admin)
  Customer {
    people: [user, partner],
    staff: [copy admin, copy clerk],  // They may see every user's data.
    staff_only: ["/_calls/people/*", "/_calls/approvals/*", "/_calls/handovers/*"],
    refused: [(signed_out, "/_calls/account/me"), (clerk, only_for_admins)],
    leavers: [(leaver, admin.new_call(Server.people.set_disabled(leaver_id, true)))],
  }
}

// Sends each call whose arguments the test couldn't guess, and leaves an offer and a change open.
fn set_up_deals(name: Str, user: TestClient, partner: TestClient, admin: TestClient) {
  dig = user.send(Server.sites.post(:dig, posting_for("{name} basin", plan_for(2, 12, 12, 100))))
  _ = user.send(Server.sites.set_day_limit(dig, march(3), Edit.of(12, 6)))
  for to in ["partner-{name}", Text(name)] { admin.send(handing_over(admin, dig, to)) }
  fill =
    approved_fill(partner, admin, posting_for("{name} levee", plan_for(2, 19, 10, 80)), [:clay])

  agreed = user.send(proposing(user, dig, fill, terms_for(2)))
  partner.send(countering(partner, agreed, Terms { ..terms_for(1), at_most: 3 }))
  user.send(accepting(user, agreed))
  user.send(writing(user, agreed, "{name} has a gate code."))
  user.send(calling_off(user, agreed))
  running = user.send(proposing(user, dig, fill, terms_for(1)))
  partner.send(accepting(partner, running))
  partner.send(changing(partner, running, [(8, 2)]))
  user.send(accepting_change(user, running))
  user.send(changing(user, running, [(8, 3)]))
  user.send(closing_change(user, running))
  partner.send(changing(partner, running, [(9, 2)]))
  _ = seen_deal(user, running)

  withdrawn = user.send(proposing(user, dig, fill, Terms { ..terms_for(2), at_most: 3 }))
  user.send(closing(user, withdrawn))
  _ = seen_deal(user, partner.send(proposing(partner, dig, fill, terms_for(2))))
}
