import server/scenarios { kill, start, wait }
import ./examples { basin, terms_for }
import ./main { play }
import ./moves {
  accepting, accepting_change, calling_off, changing, closing, closing_change, handing_over,
  has_worked, proposing, writing,
}
import ./scene { set_scene }
import ./sites
import ./users { invited }

with scenarios

test "one account can't post sites without end" {
  play(() => {
    ann = invited("ann")
    replies = List.filled_by(250, _ => ann.post_call(Server.sites.post(:dig, basin())))
    expect replies.count(has_worked) == 200
  })
}

test "someone who has used their allowance can still answer and call off, and gets more tomorrow" {
  play(() => {
    scene = set_scene()
    (ann, bo, own) = (scene.ann, scene.bo, scene.offer(terms_for(1)))
    for _ in 0..198 { ann.send(writing(ann, own, "Well?")) }
    kill()
    start([])
    expect ann.send(writing(ann, own, "Well?")) fails e
      and e.message == "You can add 200 sites, offers and messages a day. Try again tomorrow."

    ann.send(closing(ann, own))
    id = bo.send(proposing(bo, scene.basin, scene.levee, terms_for(2)))
    ann.send(accepting(ann, id))
    ann.send(calling_off(ann, id))

    wait(24h)
    ann.send(writing(ann, own, "Well?"))
  })
}

test "proposing, replacing and countering a change use the allowance, and answering doesn't" {
  play(() => {
    scene = set_scene()
    (ann, bo, id) = (scene.ann, scene.bo, scene.agree(terms_for(5)))
    for _ in 0..195 { ann.send(writing(ann, id, "Well?")) }
    ann.send(changing(ann, id, [(8, 1)]))
    bo.send(changing(bo, id, [(8, 2)]))
    ann.send(changing(ann, id, [(8, 3)]))
    ann.send(changing(ann, id, [(8, 4)]))
    expect ann.send(changing(ann, id, [(8, 6)])) fails e and e.message.contains("You can add 200")

    ann.send(closing_change(ann, id))
    bo.send(changing(bo, id, [(8, 7)]))
    ann.send(closing_change(ann, id))
    bo.send(changing(bo, id, [(8, 8)]))
    ann.send(accepting_change(ann, id))
    expect scene.booked(scene.basin) == 28
  })
}

test "a handover uses nobody's allowance, and doesn't need any" {
  play(() => {
    scene = set_scene()
    dee = scene.dee
    (ann, admin, id) = (scene.ann, scene.admin, scene.offer(terms_for(1)))
    for _ in 0..197 { ann.send(writing(ann, id, "Well?")) }
    for _ in 0..101 {
      for to in ["dee", "ann"] { admin.send(handing_over(admin, scene.basin, to)) }
    }

    ann.send(writing(ann, id, "Well?"))
    expect ann.send(writing(ann, id, "Well?")) fails e and e.message.contains("You can add 200")
    admin.send(handing_over(admin, scene.basin, "dee"))
    for _ in 0..200 { dee.send(writing(dee, id, "Well?")) }
    admin.send(handing_over(admin, scene.basin, "ann"))
  })
}

test "a message that's refused for being late uses none of the allowance" {
  play(() => {
    scene = set_scene()
    (bo, id) = (scene.bo, scene.offer(terms_for(1)))
    late = writing(bo, id, "Well?")
    for _ in 0..198 { bo.send(late) }
    scene.hand(scene.basin, "dee")
    expect bo.send(late) fails e and e.code == "changed_elsewhere"
    bo.send(writing(bo, id, "Well?"))
    expect bo.send(writing(bo, id, "Well?")) fails e and e.message.contains("You can add 200")
  })
}
