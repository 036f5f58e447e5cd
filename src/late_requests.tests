// A request that arrives late does what its sender's screen showed, or is refused.
import calls { Edit }
import sim
import test_tabs { BrowserTab, css }
import server/scenarios { Call, checkpoint, wait }
import ../share/posting { Location, Note, Posting, SiteName }
import ../share/soil { Soil }
import ./deals
import ./examples { march, terms_for, three_week_site }
import ./main { play }
import ./moves {
  accepting, accepting_change, approving, calling_off, changing, closing, closing_change,
  countering, handing_over, has_worked, listing, proposing, race, writing,
}
import ./observing { badges, mail_after, mail_to, words_for }
import ./scene { Scene, scene_with_deal }
import ./sites
import ./thread

with scenarios, test_tabs

// Presses a button with no signal, which comes back once `meanwhile` is done.
fn press_offline(tab: BrowserTab, button: Str, meanwhile: fn()) {
  tab.set_network(:offline)
  tab.click(button)
  meanwhile()
  wait(5s)
  tab.set_network(:ok)
  wait(1m)
}

// ## Offers

fn pit() -> Posting { three_week_site("Pit", 100) }

// Dee posts Pit, and Park may take clay or made ground. Returns Pit's id.
fn Scene.post_pit(self, park: Str) -> Text {
  _ = @eve.send(approving(@eve, park, [:clay, :made_ground]))
  @dee.send(Server.sites.post(:dig, pit()))
}

// Cy's screen, with an offer of 25 loads filled in.
fn Scene.offer_screen(self, pit_id: Str, park: Str) -> BrowserTab {
  tab = @cy.open_tab("/matches/{pit_id}/{park}")
  tab.type("Loads a day", "5")
  tab.type("From", "2027-03-15")
  tab.type("Until", "2027-03-19")
  tab
}

fn Scene.edit_pit(self, pit_id: Str, edited: Posting) {
  _ = @dee.send(Server.sites.update(pit_id, Edit.of(pit(), edited)))
}

fn Scene.offered_to_dee(self) -> List<Int> { @dee.send(Server.deals.list()).map(it => it.loads) }

test "an offer is refused if the dig's soil or location changes while it's on its way" {
  (edited, shown) = each(
    (
      Posting { ..pit(), soil: :made_ground, location: "Old gasworks" },
      "Made ground from Old gasworks",
    ),
    (Posting { ..pit(), soil: :made_ground }, "Made ground from Pit Lane"),
    (Posting { ..pit(), location: "Old gasworks" }, "Clay from Old gasworks"),
  )

  play(() => {
    (scene, _, park) = scene_with_deal()
    pit_id = scene.post_pit(park)
    (tab, since) = (scene.offer_screen(pit_id, park), checkpoint())
    press_offline(tab, "Send offer", () => scene.edit_pit(pit_id, edited))
    expect scene.offered_to_dee().is_empty() and mail_to("dee", since).is_empty()
    expect tab.texts(css(".source")) == [shown]
    expect tab.has_text(css("form"), "Have another look")

    tab.click("Send offer")
    expect scene.offered_to_dee() == [25]
  })
}

test "a new name or new notes don't stop an offer that's on its way" {
  play(() => {
    (scene, _, park) = scene_with_deal()
    pit_id = scene.post_pit(park)
    edited = Posting { ..pit(), name: "Quarry", notes: "Use the north gate." }
    tab = scene.offer_screen(pit_id, park)
    press_offline(tab, "Send offer", () => scene.edit_pit(pit_id, edited))
    expect scene.offered_to_dee() == [25]
  })
}

// Each part of the edit is left out if it's none.
test "however a dig is edited, an offer is made just when it's for what its sender saw" (
  name: SiteName?,
  location: Location?,
  soil: Soil?,
  notes: Note?,
  is_from_dig: Bool,
) {
  play(() => {
    (scene, _, park) = scene_with_deal()
    (pit_id, sender) =
      (scene.post_pit(park), if is_from_dig { copy scene.dee } else { copy scene.cy })
    _ = scene.eve.send(approving(scene.eve, park, Soil.all))
    (late, was) = (proposing(sender, pit_id, park, terms_for(1, last: 9)), pit())
    edited = Posting {
      name: name else was.name,
      location: location else was.location,
      soil: soil else was.soil,
      notes: notes else was.notes,
      plan: was.plan,
    }

    scene.edit_pit(pit_id, edited)
    if (edited.soil, edited.location) == (was.soil, was.location) {
      _ = sender.send(late)
      expect scene.offered_to_dee() == [2]
    } else {
      expect sender.send(late) fails e and e.code == "changed_elsewhere"
      expect scene.offered_to_dee().is_empty()
    }
  })
}

test "an acceptance still goes through if the other site changes hands while it's on its way" {
  play(() => {
    (scene, _, park) = scene_with_deal()
    Scene { ann, cy, basin, .. } = scene
    id = ann.send(proposing(ann, basin, park, terms_for(4, first: 15, last: 19)))
    tab = cy.open_tab("/deals/{id}")
    mail = mail_after(() => press_offline(tab, "Accept 20 loads", () => scene.hand(basin, "dee")))
    expect badges(tab) == ["Agreed"] and scene.booked(basin) == 70
    expect mail.map(it => it.heading()) == [
      "ann: Your site was handed over",
      "dee: A site was handed to you",
      "dee: Your offer was accepted",
    ]
  })
}

// ## Midnight

test "a call-off that arrives after midnight isn't refused, and keeps the new day's loads" {
  play(() => {
    (scene, deal, _) = scene_with_deal()
    wait(24h * 6)
    late = calling_off(scene.ann, deal)
    expect scene.ann.send(Server.deals.one(deal)).today == march(7)
    wait(15h)
    scene.ann.send(late)
    expect scene.loads(deal) == 10
    expect scene.ann.open_tab("/deals/{deal}")
      .is_visible("This deal was called off on Mon, Mar 8. Its later loads no longer count.")
  })
}

// ## Messages

const price = "Ann, just for you: 3 a load"

test "a message is refused if the other site changes hands while it's on its way" {
  play(() => {
    (scene, deal, _) = scene_with_deal()
    Scene { bo, dee, basin, .. } = scene
    (tab, since) = (bo.open_tab("/deals/{deal}"), checkpoint())
    tab.type("Message", price)
    press_offline(tab, "Send message", () => scene.hand(basin, "dee"))
    expect dee.send(Server.thread.entries(deal)).size == 2
    expect mail_to("dee", since).map(text => text.contains("handed this site to you")) == [true]
    expect tab.has_text(css(".thread form"), "dee now manages Basin")
    expect tab.value("Message") == price

    tab.click("Send message")
    expect words_for(dee, deal) == [price]
  })
}

test "so is a call-off, with its reason" {
  play(() => {
    (scene, deal, _) = scene_with_deal()
    Scene { bo, dee, basin, .. } = scene
    (tab, since) = (bo.open_tab("/deals/{deal}"), checkpoint())
    tab.click("Call off")
    tab.type("Your reason, for the other manager", price)
    press_offline(tab, "Call it off", () => scene.hand(basin, "dee"))
    expect dee.send(Server.deals.one(deal)).summary.loads == 50
    expect dee.send(Server.thread.entries(deal)).size == 2 and mail_to("dee", since).size == 1
    expect tab.has_text(css("dialog form"), "dee now manages Basin")
    expect tab.value("Your reason, for the other manager") == price

    tab.click("Call it off")
    expect dee.send(Server.deals.one(deal)).summary.loads == 0 and words_for(dee, deal) == [price]
  })
}

test "a message is stopped once if the site changed hands while it was being written" {
  (box, button) =
    each(("Message", "Send message"), ("Your reason, for the other manager", "Call it off"))
  play(() => {
    (scene, deal, _) = scene_with_deal()
    Scene { bo, dee, basin, .. } = scene
    tab = bo.open_tab("/deals/{deal}")
    if button == "Call it off" { tab.click("Call off") }
    tab.type(box, price)
    scene.hand(basin, "dee")
    wait(1m)
    tab.click(button)
    expect words_for(dee, deal).is_empty() and tab.value(box) == price
    expect tab.texts(css("form .recipient")).last() == "This goes to dee, who manages Basin."

    tab.click(button)
    expect words_for(dee, deal) == [price]
  })
}

test "a late message still goes through if the site is back with the person that it was for" {
  play(() => {
    (scene, deal, _) = scene_with_deal()
    Scene { ann, bo, basin, .. } = scene
    late = writing(bo, deal, price)
    for to in ["dee", "ann"] { scene.hand(basin, to) }
    bo.send(late)
    expect words_for(ann, deal) == [price]
  })
}

test "a message that races a handover is read by the old manager or by nobody" (seed: sim.Seed) {
  play(() => {
    (scene, deal, _) = scene_with_deal()
    Scene { bo, dee, eve, basin, .. } = scene
    replies = race(seed, [
      eve.new_call(handing_over(eve, basin, "dee")),
      bo.new_call(each(writing(bo, deal, price), calling_off(bo, deal))),
    ])

    expect has_worked(replies[0]) and words_for(dee, deal).is_empty()
    expect has_worked(replies[1]) or replies[1].contains("dee now manages Basin")
    expect words_for(bo, deal).size == if has_worked(replies[1]) { 1 } else { 0 }
  })
}

// ## A sender who has lost their site

test "a manager's Put back doesn't lift a hold once they're only a consultant to the site" {
  play(() => {
    (scene, _, _) = scene_with_deal()
    Scene { bo, eve, levee, .. } = scene
    scene.make_consultant("bo")
    for person in [bo, eve] { person.send(listing(person, levee, false)) }
    tab = bo.open_tab("/sites/{levee}")
    press_offline(tab, "Put back on the board", () => scene.hand(levee, "dee"))
    expect eve.send(Server.sites.one(levee)).is_held
    expect tab.screen().contains("This site has changed hands since you saw it.")
  })
}

test "an offer from one site isn't made for the other, which its sender has been given" {
  play(() => {
    (scene, _, park) = scene_with_deal()
    Scene { ann, basin, .. } = scene
    tab = ann.open_tab("/matches/{basin}/{park}")
    press_offline(tab, "Send offer", () => {
      scene.hand(basin, "dee")
      scene.hand(park, "ann")
    })

    expect ann.send(Server.deals.list()).is_empty()
    expect tab.has_text(css("form"), "These sites have changed hands since you saw them.")
  })
}

type Move =
  | offer
  | counter
  | accept_offer
  | close_offer
  | change
  | accept_change
  | close_change
  | call_off
  | take_off
  | put_back
  | close_day

// What Ann is to the deal by the time that her move arrives.
type Role = unchanged | outsider | consultant | other_manager

// Ann's move as Basin's manager, while an offer or a change of Bo's is open if it needs one.
fn Scene.anns_move(self, deal: Str, move: Move) -> Call {
  Scene { ann, bo, basin, levee, .. } = self
  terms = terms_for(1, first: 15)
  offer: Text = if move is :offer { "" } else { bo.send(proposing(bo, basin, levee, terms)) }
  bo.send(changing(bo, deal, [(8, 1)]))
  match move {
    :offer => ann.new_call(proposing(ann, basin, levee, terms))
    :counter => ann.new_call(countering(ann, offer, terms))
    :accept_offer => ann.new_call(accepting(ann, offer))
    :close_offer => ann.new_call(closing(ann, offer))
    :change => ann.new_call(changing(ann, deal, [(8, 2)]))
    :accept_change => ann.new_call(accepting_change(ann, deal))
    :close_change => ann.new_call(closing_change(ann, deal))
    :call_off => ann.new_call(calling_off(ann, deal))
    :take_off | :put_back => ann.new_call(listing(ann, basin, move is :put_back))
    :close_day => ann.new_call(Server.sites.set_day_limit(basin, march(22), Edit.of(12, 0)))
  }
}

test "no move that's sent for a site is made once its sender has lost that site" {
  set_time_limit(2m)
  (move, role) = (each(Move.all), each(Role.all))
  play(() => {
    (scene, deal, _) = scene_with_deal()
    if role is :consultant { scene.make_consultant("ann") }

    late = scene.anns_move(deal, move)
    if role is not :unchanged { scene.hand(scene.basin, "dee") }

    // She and Bo change places, so she still has the same person on the other side.
    if role is :other_manager {
      scene.hand(scene.levee, "ann")
      scene.hand(scene.basin, "bo")
    }

    reply = late.send()
    expect has_worked(reply) == (role is :unchanged) and reply.status() < 500
  })
}
