// Opens stores that earlier builds saved. In each, Ann has the dig Basin, and Bo's fill, Levee, is
// approved for clay. In the first two, a consultant has taken her other dig, Pond, off the board.
import test_tabs { css }
import server/scenarios { Checkpoint, TestClient, anonymous, checkpoint, wait }
import ./deals
import ./examples { terms_for }
import ./main { play_on }
import ./matches
import ./moves { accepting, accepting_change, changing, handing_over, listing, proposing }
import ./observing { mail_to, words_for }
import ./overview
import ./reset
import ./sites
import ./thread
import ./users { choose_password, invited, mailed_code, signed_in }

with scenarios, test_tabs

// Each store is from before the program had something.
type Era =
  // Its reviews have no figures either.
  | before_holds
  // Basin and Levee have agreed 10 a day from March 8 to 19.
  | before_changes
  // Bo has written to Ann, and she has called off their deal. The mail about that is still waiting.
  | before_handovers
  // Ann has an offer and a change open from Basin, which is now Dee's, and has been given Levee.
  | before_the_bar_on_self_dealing

const store_0: [u8] = embed "earlier_store/state.0"
const store_1: [u8] = embed "earlier_store/state.1"
const deal_0: [u8] = embed "earlier_deal/state.0"
const deal_1: [u8] = embed "earlier_deal/state.1"
const messages_0: [u8] = embed "earlier_messages/state.0"
const messages_1: [u8] = embed "earlier_messages/state.1"
const offers_0: [u8] = embed "earlier_offers/state.0"
const offers_1: [u8] = embed "earlier_offers/state.1"

fn play_from(era: Era, scene: fn()) {
  (first, second) = match era {
    :before_holds => (store_0, store_1)
    :before_changes => (deal_0, deal_1)
    :before_handovers => (messages_0, messages_1)
    :before_the_bar_on_self_dealing => (offers_0, offers_1)
  }

  play_on([("data/state.0", first), ("data/state.1", second)], "UTC0", scene)
}

// A scene can't check a password that the real server has hashed, so this resets it.
fn returning(name: Str) -> TestClient {
  since = checkpoint()
  anonymous().send(Server.reset.send_link("{name}@example.com"))
  choose_password(mailed_code(name, since))
  signed_in(name)
}

test "a site that was already off the board counts as taken off by its manager" {
  play_from(:before_holds, () => {
    ann = returning("ann")
    tab = ann.open_tab("/")
    tab.click("Pond")
    expect tab.texts(css("p.alert")) == [
      "Its manager took this site off the board, so it gets no matches. Only its manager can undo that.",
    ]
    tab.click("Put back on the board")
    expect ann.send(Server.sites.board()).size == 3
  })
}

test "a review that has no figures waits once more, without the mark" {
  play_from(:before_holds, () => {
    admin = returning("admin")
    expect admin.send(Server.matches.list()).map(it => it.loads) == [80]
    office = admin.open_tab("/")
    expect office.texts(css("nav .badge")) == ["1"]
    expect office.texts(css(".to-review li"))
      == ["Levee Levee Lane · 80 loads from Mar 8 Waiting for another review Clay Review"]
    office.visit("/approvals")
    expect office.texts(css("tbody tr"))
      == ["Levee Levee Lane Clay Clay Waiting for another review Review"]
    office.click("Review Levee")
    office.click("Save review")
    expect office.texts(css("tbody tr")) == ["Levee Levee Lane Clay Clay Change"]
    expect admin.send(Server.overview.waiting()).reviews == 0
  })
}

test "so does such a fill that's off the board with loads to come" {
  play_from(:before_holds, () => {
    (ann, bo, admin) = (returning("ann"), returning("bo"), returning("admin"))
    found = copy ann.send(Server.matches.list())[0]
    bo.send(accepting(bo, ann.send(proposing(ann, found.dig.id, found.fill.id, terms_for(1)))))
    bo.send(listing(bo, found.fill.id, false))
    office = admin.open_tab("/approvals")
    expect office.texts(css("nav .badge")) == ["1"]
    expect office.texts(css("tbody tr"))
      == ["Levee Levee Lane Clay Clay Waiting for another review Review"]
  })
}

test "a deal that was agreed before there were changes can be changed, and an old hold is listed" {
  play_from(:before_changes, () => {
    (ann, bo, admin) = (returning("ann"), returning("bo"), returning("admin"))
    expect admin.send(Server.overview.all()).held.map(site => copy site.name) == ["Pond"]
    id = copy ann.send(Server.deals.list())[0].id
    wait(24h * 8)
    expect ann.send(changing(ann, id, [(8, 9), (9, 11)])) fails e and e.message.contains("has come")
    ann.send(changing(ann, id, [(9, 6), (22, 4)]))
    bo.send(accepting_change(bo, id))

    tab = bo.open_tab("/deals/{id}")
    expect tab.texts(css(".stats dd")) == ["100", "10", "Mar 8, 2027", "Mar 22, 2027"]
    expect tab.texts(css(".tickets b"))[..3] == ["10", "6 of 10", "10"]
    expect tab.count(css(".thread li")) == 4
  })
}

test "what was written before there were handovers stays with the sites' first managers" {
  play_from(:before_handovers, () => {
    (ann, bo, admin) = (returning("ann"), returning("bo"), returning("admin"))
    (cy, dee) = (invited("cy"), invited("dee"))
    deal = copy ann.send(Server.deals.list())[0]
    written: List<Text> = ["It's $40 a load.", "That's too much."]
    expect words_for(ann, deal.id) == written

    for (to, manager) in [("cy", cy), ("dee", dee), ("ann", ann)] {
      admin.send(handing_over(admin, deal.dig.id, to))
      expect manager.send(Server.thread.entries(deal.id)).size == 4
      expect words_for(manager, deal.id) == if to == "ann" { written } else { [] }
      expect words_for(bo, deal.id) == written
    }

    admin.send(handing_over(admin, deal.fill.id, "cy"))
    expect words_for(cy, deal.id).is_empty() and words_for(ann, deal.id) == written
  })
}

test "mail that was waiting before there were handovers still links to its deal" {
  play_from(:before_handovers, () => {
    mails = mail_to("bo", Checkpoint {})  // It's sent as the server starts, before the scene does.
    id = copy returning("bo").send(Server.deals.list())[0].id
    expect mails.size == 1 and mails[0].ends_with("https://app.example/deals/{id}\n")
  })
}

test "an offer or a change that was already open can be accepted by anyone but its maker" {
  play_from(:before_the_bar_on_self_dealing, () => {
    (ann, bo, admin) = (returning("ann"), returning("bo"), returning("admin"))
    [changed, offered] = ann.send(Server.deals.list()).sorted_by(it => -it.loads) else never
    expect ann.send(accepting(ann, offered.id)) fails e and e.kind is :forbidden
    expect ann.send(accepting_change(ann, changed.id)) fails e and e.kind is :forbidden

    admin.send(handing_over(admin, offered.fill.id, "bo"))
    bo.send(accepting(bo, offered.id))
    bo.send(accepting_change(bo, changed.id))
    expect bo.send(Server.sites.one(offered.fill.id)).site.booked == 60
  })
}
