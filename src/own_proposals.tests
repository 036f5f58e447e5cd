// After two handovers, whoever made an open offer or change may manage the site that has to answer.
import test_tabs { BrowserTab, css }
import server/scenarios
import ./examples { terms_for }
import ./main { play }
import ./moves {
  accepting, accepting_change, changing, closing, closing_change, countering, proposing, seen_deal,
  writing,
}
import ./scene { Scene, scene_with_deal }

with scenarios, test_tabs

// Ann offers Park 20 loads, and is then given Park in place of Basin. Returns the offer's id.
fn Scene.offer_and_swap(self, park: Str) -> Text {
  id = @ann.send(proposing(@ann, @basin, park, terms_for(4, first: 15, last: 19)))
  @hand(@basin, "dee")
  @hand(park, "ann")
  id
}

// Ann proposes 0 for the 9th, and is then given Levee in place of Basin.
fn Scene.change_and_swap(self, deal: Str) {
  @ann.send(changing(@ann, deal, [(9, 0)]))
  @hand(@basin, "dee")
  @hand(@levee, "ann")
}

fn warning(tab: BrowserTab) -> Text { tab.texts(css("section .alert")).join(" ") }

const reason = "You made it yourself, while you managed Basin, and a deal takes two people. You can counter or decline it."

test "nobody accepts their own offer, but they can counter it with the same terms" {
  play(() => {
    (scene, _, park) = scene_with_deal()
    Scene { ann, dee, basin, .. } = scene
    id = scene.offer_and_swap(park)
    dee.send(writing(dee, id, "Is this still on?"))
    expect ann.send(accepting(ann, id)) fails e and e.kind is :forbidden
    expect scene.booked(basin) == 50

    tab = ann.open_tab("/deals/{id}")
    expect tab.is_disabled("Accept 20 loads")
    expect warning(tab) == "This offer can't be accepted as it is. {reason}"
    expect warning(dee.open_tab("/deals/{id}")) == ""
    tab.click("Counter")
    tab.click("Send offer")
    dee.send(accepting(dee, id))
    expect scene.booked(basin) == 70
  })
}

test "any other manager who is given their site can accept it" {
  play(() => {
    (scene, _, park) = scene_with_deal()
    id = scene.offer_and_swap(park)
    scene.hand(park, "cy")
    scene.cy.open_tab("/deals/{id}").click("Accept 20 loads")
    expect scene.booked(scene.basin) == 70
  })
}

test "nobody accepts their own change, but they can counter it with the same figure" {
  play(() => {
    (scene, deal, _) = scene_with_deal()
    Scene { ann, dee, basin, .. } = scene
    scene.change_and_swap(deal)
    expect ann.send(accepting_change(ann, deal)) fails e and e.kind is :forbidden
    expect scene.booked(basin) == 50

    tab = ann.open_tab("/deals/{deal}")
    expect tab.is_disabled("Accept change")
    expect warning(tab) == "This change can't be accepted as it is. {reason}"
    tab.click("Counter")
    tab.click("Send change")
    dee.send(accepting_change(dee, deal))
    expect scene.booked(basin) == 40
  })
}

test "they can decline their own offer or change" {
  play(() => {
    (scene, deal, park) = scene_with_deal()
    ann = scene.ann
    if each(true, false) {
      id = scene.offer_and_swap(park)
      ann.send(closing(ann, id))
      expect seen_deal(ann, id).value.status is :declined
    } else {
      scene.change_and_swap(deal)
      ann.send(closing_change(ann, deal))
      expect seen_deal(ann, deal).value.change is none
    }
  })
}

test "they can accept once the new manager has sent it again, even unchanged" {
  play(() => {
    (scene, _, park) = scene_with_deal()
    Scene { ann, dee, basin, .. } = scene
    id = scene.offer_and_swap(park)
    dee.send(countering(dee, id, seen_deal(dee, id).value.offer.terms))
    ann.send(accepting(ann, id))
    expect scene.booked(basin) == 70
  })
}
