import test_tabs { css }
import server/scenarios
import ./account { joined }
import ./main { play }
import ./negotiation
import ./scene { accepting, seen_deal, seen_room, set_scene, terms_for }

with scenarios

test "a thread has each move and message in order" with test_tabs {
  play(() => {
    scene = set_scene()
    (bo, id) = (scene.bo, scene.offer(terms_for(10)))
    tab = bo.open_tab("/deals/{id}")
    tab.type("Message", "Six is all my gate can take.")
    tab.click("Send message")
    room = seen_room(bo, scene.basin, scene.levee)
    bo.send(Server.negotiation.counter(seen_deal(bo, id), room, terms_for(6)))
    scene.ann.send(accepting(scene.ann, id))
    expect scene.ann.open_tab("/deals/{id}").texts(css(".thread li p")) == [
      "You offered 50 loads, at up to 10 a day. now",
      "bo wrote now",
      "Six is all my gate can take.",
      "bo offered 30 loads, at up to 6 a day. now",
      "You accepted the offer. now",
    ]
  })
}

test "nobody but a deal's managers reads its thread or writes in it" {
  play(() => {
    (scene, di) = (set_scene(), joined("di"))
    id = scene.offer(terms_for(10))
    expect scene.admin.send(Server.thread.entries(id)).is_empty()
    expect scene.admin.send(Server.thread.write(id, "Hello")) fails e and e.kind is :forbidden
    expect di.send(Server.thread.entries(id)) fails e and e.kind is :not_found
    expect di.send(Server.thread.write(id, "Hello")) fails e and e.kind is :not_found
  })
}
