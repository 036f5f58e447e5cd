import test_tabs { css }
import server/scenarios
import ./examples { terms_for }
import ./main { play }
import ./moves { accepting, calling_off, countering, writing }
import ./observing { words_for }
import ./scene { Scene, scene_with_deal, set_scene }

with scenarios

test "a thread has each move and message in order" with test_tabs {
  play(() => {
    scene = set_scene()
    (bo, id) = (scene.bo, scene.offer(terms_for(10)))
    tab = bo.open_tab("/deals/{id}")
    tab.type("Message", "Six is all my gate can take.")
    tab.click("Send message")
    bo.send(countering(bo, id, terms_for(6)))
    scene.ann.send(accepting(scene.ann, id))
    expect scene.ann.open_tab("/deals/{id}").texts(css(".thread li p")) == [
      "You offered 50 loads, at up to 10 a day. now",
      "bo wrote now",
      "Six is all my gate can take.",
      "bo offered 30 loads, at up to 6 a day. now",
      "You accepted the offer. now",
    ]
  })
}

test "nobody but a deal's managers reads its thread or writes in it" {
  play(() => {
    scene = set_scene()
    dee = scene.dee
    id = scene.offer(terms_for(10))
    expect scene.admin.send(Server.thread.entries(id)).is_empty()
    hello = writing(scene.ann, id, "Hello")
    expect scene.admin.send(hello) fails e and e.kind is :forbidden
    expect dee.send(Server.thread.entries(id)) fails e and e.kind is :not_found
    expect dee.send(hello) fails e and e.kind is :not_found
  })
}

test "a new manager sees the earlier moves without their words, and the other is told so"
    with test_tabs {
  play(() => {
    (scene, deal, _) = scene_with_deal()
    Scene { ann, bo, dee, .. } = scene
    bo.send(writing(bo, deal, "It's $40 a load."))
    ann.send(calling_off(ann, deal))
    scene.hand(scene.basin, "dee")
    dee.send(writing(dee, deal, "What happened?"))

    withheld = "Only the two who were the managers then can read what was written."
    expect dee.open_tab("/deals/{deal}").texts(css(".thread li p")) == [
      "ann offered 50 loads, at up to 10 a day. now",
      "bo accepted the offer. now",
      "bo wrote now",
      withheld,
      "ann called off the deal. now",
      withheld,
      "You wrote now",
      "What happened?",
    ]

    unshared = "The other manager has taken over since, and can't read this."
    expect bo.open_tab("/deals/{deal}").texts(css(".thread li p"))[2..] == [
      "You wrote now",
      "It's $40 a load.",
      unshared,
      "ann called off the deal. now",
      "The gate is flooded.",
      unshared,
      "dee wrote now",
      "What happened?",
    ]

    expect ann.send(Server.thread.entries(deal)) fails e and e.kind is :not_found
    expect ann.send(writing(dee, deal, "Hello")) fails e and e.kind is :not_found
  })
}

test "each message stays with its own two, however the sites change hands" {
  play(() => {
    (scene, deal, _) = scene_with_deal()
    Scene { ann, bo, cy, dee, basin, levee, .. } = scene
    ann.send(writing(ann, deal, "Ann to Bo"))
    scene.hand(basin, "dee")
    bo.send(writing(bo, deal, "Bo to Dee"))
    scene.hand(basin, "ann")
    expect words_for(ann, deal) == ["Ann to Bo"]
    expect words_for(bo, deal) == ["Ann to Bo", "Bo to Dee"]

    scene.hand(levee, "cy")
    cy.send(writing(cy, deal, "Cy to Ann"))
    expect words_for(cy, deal) == ["Cy to Ann"]

    // Dee comes back on the other side.
    scene.hand(levee, "dee")
    expect words_for(dee, deal) == ["Bo to Dee"]
    expect words_for(ann, deal) == ["Ann to Bo", "Cy to Ann"]
  })
}
