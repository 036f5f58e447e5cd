// A request that arrives late does what its sender's screen showed, or is refused.
import calls { Edit }
import sim
import test_tabs { BrowserTab, css }
import server/scenarios { Call, checkpoint, wait }
import ../share/posting { Location, Note, Posting, SiteName }
import ../share/soil { Soil }
import ./deals
import ./examples { march, plan_for, posting_for, terms_for }
import ./handovers { Cast, set_cast }
import ./main { play }
import ./moves {
  accepting, accepting_change, approving, calling_off, changing, closing, closing_change,
  countering, handing_over, has_worked, listing, proposing, race, writing,
}
import ./observing { mail_to, words_for }
import ./people
import ./sites
import ./thread
import ./users { id_of, signed_in }

with scenarios, test_tabs

// Presses a button with no signal, which comes back once `meanwhile` is done.
fn press_offline(tab: BrowserTab, button: Str, meanwhile: fn()) {
  tab.set_network(:offline)
  tab.click(button)
  meanwhile()
  wait(5s)
  tab.set_network(:ok)
  wait(1m)
}

// ## Offers

fn pit() -> Posting { posting_for("Pit", plan_for(8, 26, 12, 100)) }

// Dee posts Pit, and Park may take clay or made ground. Returns Pit's id.
fn Cast.post_pit(self) -> Text {
  _ = @eve.send(approving(@eve, @park, [:clay, :made_ground]))
  @dee.send(Server.sites.post(:dig, pit()))
}

// Cy's screen, with an offer of 25 loads filled in.
fn Cast.offer_screen(self, pit_id: Str) -> BrowserTab {
  tab = @cy.open_tab("/matches/{pit_id}/{@park}")
  tab.type("Loads a day", "5")
  tab.type("From", "2027-03-15")
  tab.type("Until", "2027-03-19")
  tab
}

fn Cast.edit_pit(self, pit_id: Str, edited: Posting) {
  _ = @dee.send(Server.sites.update(pit_id, Edit.of(pit(), edited)))
}

fn Cast.offered_to_dee(self) -> List<Int> { @dee.send(Server.deals.list()).map(it => it.loads) }

test "an offer is refused if the dig's soil or location changes while it's on its way" {
  (edited, shown) = each(
    (
      Posting { ..pit(), soil: :made_ground, location: "Old gasworks" },
      "Made ground from Old gasworks",
    ),
    (Posting { ..pit(), soil: :made_ground }, "Made ground from Pit Lane"),
    (Posting { ..pit(), location: "Old gasworks" }, "Clay from Old gasworks"),
  )

  play(() => {
    cast = set_cast()
    pit_id = cast.post_pit()
    (tab, since) = (cast.offer_screen(pit_id), checkpoint())
    press_offline(tab, "Send offer", () => cast.edit_pit(pit_id, edited))
    expect cast.offered_to_dee().is_empty() and mail_to("dee", since).is_empty()
    expect tab.texts(css(".source")) == [shown]
    expect tab.has_text(css("form"), "Have another look")

    tab.click("Send offer")
    expect cast.offered_to_dee() == [25]
  })
}

test "a new name or new notes don't stop an offer that's on its way" {
  play(() => {
    cast = set_cast()
    pit_id = cast.post_pit()
    edited = Posting { ..pit(), name: "Quarry", notes: "Use the north gate." }
    press_offline(cast.offer_screen(pit_id), "Send offer", () => cast.edit_pit(pit_id, edited))
    expect cast.offered_to_dee() == [25]
  })
}

// Each part of the edit is left out if it's none.
test "however a dig is edited, an offer is made just when it's for what its sender saw" (
  name: SiteName?,
  location: Location?,
  soil: Soil?,
  notes: Note?,
  is_from_dig: Bool,
) {
  play(() => {
    cast = set_cast()
    (pit_id, sender) = (cast.post_pit(), if is_from_dig { copy cast.dee } else { copy cast.cy })
    _ = cast.eve.send(approving(cast.eve, cast.park, Soil.all))
    (late, was) = (proposing(sender, pit_id, cast.park, terms_for(1, last: 9)), pit())
    edited = Posting {
      name: name else was.name,
      location: location else was.location,
      soil: soil else was.soil,
      notes: notes else was.notes,
      plan: was.plan,
    }

    cast.edit_pit(pit_id, edited)
    if (edited.soil, edited.location) == (was.soil, was.location) {
      _ = sender.send(late)
      expect cast.offered_to_dee() == [2]
    } else {
      expect sender.send(late) fails e and e.code == "changed_elsewhere"
      expect cast.offered_to_dee().is_empty()
    }
  })
}

// ## Messages

const price = "Ann, just for you: 3 a load"

test "a message is refused if the other site changes hands while it's on its way" {
  play(() => {
    cast = set_cast()
    Cast { bo, dee, basin, deal, .. } = cast
    (tab, since) = (bo.open_tab("/deals/{deal}"), checkpoint())
    tab.type("Message", price)
    press_offline(tab, "Send message", () => cast.hand(basin, "dee"))
    expect dee.send(Server.thread.entries(deal)).size == 2
    expect mail_to("dee", since).map(text => text.contains("handed this site to you")) == [true]
    expect tab.has_text(css(".thread form"), "dee now manages Basin")
    expect tab.value("Message") == price

    tab.click("Send message")
    expect words_for(dee, deal) == [price]
  })
}

test "so is a call-off, with its reason" {
  play(() => {
    cast = set_cast()
    Cast { bo, dee, basin, deal, .. } = cast
    (tab, since) = (bo.open_tab("/deals/{deal}"), checkpoint())
    tab.click("Call off")
    tab.type("Your reason, for the other manager", price)
    press_offline(tab, "Call it off", () => cast.hand(basin, "dee"))
    expect dee.send(Server.deals.one(deal)).summary.loads == 50
    expect dee.send(Server.thread.entries(deal)).size == 2 and mail_to("dee", since).size == 1
    expect tab.has_text(css("dialog form"), "dee now manages Basin")
    expect tab.value("Your reason, for the other manager") == price

    tab.click("Call it off")
    expect dee.send(Server.deals.one(deal)).summary.loads == 0 and words_for(dee, deal) == [price]
  })
}

test "a message is stopped once if the site changed hands while it was being written" {
  (box, button) =
    each(("Message", "Send message"), ("Your reason, for the other manager", "Call it off"))
  play(() => {
    cast = set_cast()
    Cast { bo, dee, basin, deal, .. } = cast
    tab = bo.open_tab("/deals/{deal}")
    if button == "Call it off" { tab.click("Call off") }
    tab.type(box, price)
    cast.hand(basin, "dee")
    wait(1m)
    tab.click(button)
    expect words_for(dee, deal).is_empty() and tab.value(box) == price
    expect tab.texts(css("form .recipient")).last() == "This goes to dee, who manages Basin."

    tab.click(button)
    expect words_for(dee, deal) == [price]
  })
}

test "a late message still goes through if the site is back with the person that it was for" {
  play(() => {
    cast = set_cast()
    Cast { ann, bo, basin, deal, .. } = cast
    late = writing(bo, deal, price)
    for to in ["dee", "ann"] { cast.hand(basin, to) }
    bo.send(late)
    expect words_for(ann, deal) == [price]
  })
}

test "a message that races a handover is read by the old manager or by nobody" (seed: sim.Seed) {
  play(() => {
    cast = set_cast()
    Cast { bo, dee, eve, basin, deal, .. } = cast
    replies = race(seed, [
      eve.new_call(handing_over(eve, basin, "dee")),
      bo.new_call(each(writing(bo, deal, price), calling_off(bo, deal))),
    ])

    expect has_worked(replies[0]) and words_for(dee, deal).is_empty()
    expect has_worked(replies[1]) or replies[1].contains("dee now manages Basin")
    expect words_for(bo, deal).size == if has_worked(replies[1]) { 1 } else { 0 }
  })
}

// ## A sender who has lost their site

test "a manager's Put back doesn't lift a hold once they're only a consultant to the site" {
  play(() => {
    cast = set_cast()
    Cast { bo, eve, levee, .. } = cast
    signed_in("admin").send(Server.people.set_role(id_of(eve, "bo"), :consultant))
    for person in [bo, eve] { person.send(listing(person, levee, false)) }
    tab = bo.open_tab("/sites/{levee}")
    press_offline(tab, "Put back on the board", () => cast.hand(levee, "dee"))
    expect eve.send(Server.sites.one(levee)).is_held
    expect tab.screen().contains("This site has changed hands since you saw it.")
  })
}

test "an offer from one site isn't made for the other, which its sender has been given" {
  play(() => {
    cast = set_cast()
    Cast { ann, basin, park, .. } = cast
    tab = ann.open_tab("/matches/{basin}/{park}")
    press_offline(tab, "Send offer", () => {
      cast.hand(basin, "dee")
      cast.hand(park, "ann")
    })

    expect ann.send(Server.deals.list()).is_empty()
    expect tab.has_text(css("form"), "These sites have changed hands since you saw them.")
  })
}

type Move =
  | offer
  | counter
  | accept_offer
  | close_offer
  | change
  | accept_change
  | close_change
  | call_off
  | take_off
  | put_back
  | close_day

// What Ann is to the deal by the time that her move arrives.
type Role = unchanged | outsider | consultant | other_manager

// Ann's move as Basin's manager, while an offer or a change of Bo's is open if it needs one.
fn Cast.anns_move(self, move: Move) -> Call {
  Cast { ann, bo, basin, levee, deal, .. } = self
  terms = terms_for(1, first: 15)
  offer: Text = if move is :offer { "" } else { bo.send(proposing(bo, basin, levee, terms)) }
  bo.send(changing(bo, deal, [(8, 1)]))
  match move {
    :offer => ann.new_call(proposing(ann, basin, levee, terms))
    :counter => ann.new_call(countering(ann, offer, terms))
    :accept_offer => ann.new_call(accepting(ann, offer))
    :close_offer => ann.new_call(closing(ann, offer))
    :change => ann.new_call(changing(ann, deal, [(8, 2)]))
    :accept_change => ann.new_call(accepting_change(ann, deal))
    :close_change => ann.new_call(closing_change(ann, deal))
    :call_off => ann.new_call(calling_off(ann, deal))
    :take_off | :put_back => ann.new_call(listing(ann, basin, move is :put_back))
    :close_day => ann.new_call(Server.sites.set_day_limit(basin, march(22), Edit.of(12, 0)))
  }
}

test "no move that's sent for a site is made once its sender has lost that site" {
  set_time_limit(2m)
  (move, role) = (each(Move.all), each(Role.all))
  play(() => {
    cast = set_cast()
    if role is :consultant {
      signed_in("admin").send(Server.people.set_role(id_of(cast.eve, "ann"), :consultant))
    }

    late = cast.anns_move(move)
    if role is not :unchanged { cast.hand(cast.basin, "dee") }

    // She and Bo change places, so she still has the same person on the other side.
    if role is :other_manager {
      cast.hand(cast.levee, "ann")
      cast.hand(cast.basin, "bo")
    }

    reply = late.send()
    expect has_worked(reply) == (role is :unchanged) and reply.status() < 500
  })
}
