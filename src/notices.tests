import server/scenarios { checkpoint, kill, start, wait }
import ./examples { basin, posting_for, terms_for }
import ./main { play }
import ./moves {
  accepting, accepting_change, approving, calling_off, changing, closing, closing_change,
  countering, proposing, seen_deal, writing,
}
import ./observing { Notified, mail_after, mail_to }
import ./scene { set_scene }
import ./sites

with scenarios

fn names_in(mail: [Notified]) -> List<Text> { mail.map(it => copy it.name) }

test "each move is mailed to the other manager, with a link and without what was written" {
  play(() => {
    (scene, since) = (set_scene(), checkpoint())
    id = scene.offer(terms_for(5))
    expect mail_to("bo", since) == [
      "Clay from Basin to Levee\n\nThere's an offer for you to answer.\n\nhttps://app.example/deals/{id}\n",
    ]
    expect mail_to("ann", since).is_empty()

    scene.bo.send(accepting(scene.bo, id))
    scene.bo.send(writing(scene.bo, id, "The gate code is 4471."))
    scene.bo.send(calling_off(scene.bo, id))
    mails = mail_to("ann", since)
    expect mails.size == 3 and not mails.any(text => text.contains("gate"))
  })
}

type Move = counter | acceptance | refusal | withdrawal | call_off | message

table expected_news(move: Move) -> Str {
  :counter    => "You have an offer: There's an offer for you to answer."
  :acceptance => "Your offer was accepted: Your offer was accepted, and its loads are booked."
  :refusal    => "Your offer was declined: Your offer was declined."
  :withdrawal => "An offer was withdrawn: The offer that you had was withdrawn."
  :call_off   => "A deal was called off: The other manager has called off its loads from tomorrow."
  :message    => "You have a message: The other manager has written to you."
}

test "a manager gets one mail for each of the other's moves, which says what it was" {
  (move, is_anns) = (each(Move.all), each(true, false))
  play(() => {
    scene = set_scene()
    (mover, other) = if is_anns { (scene.ann, scene.bo) } else { (scene.bo, scene.ann) }
    offerer = if move is :withdrawal { copy mover } else { copy other }
    id = offerer.send(proposing(offerer, scene.basin, scene.levee, terms_for(5)))
    if move is :call_off { mover.send(accepting(mover, id)) }

    mail = mail_after(() => mover.send(match move {
      :counter => countering(mover, id, terms_for(4))
      :acceptance => accepting(mover, id)
      :refusal | :withdrawal => closing(mover, id)
      :call_off => calling_off(mover, id)
      :message => writing(mover, id, "Hello")
    }))

    told = if is_anns { "bo" } else { "ann" }
    expect mail.map(it => it.in_full()) == ["{told}: {expected_news(move)}"]
  })
}

type ChangeMove = proposal | counter | replacement | acceptance | refusal | withdrawal

table expected_change_news(move: ChangeMove) -> Str {
  :proposal or :counter or :replacement => "You have a change to answer: The other manager has proposed a change to this deal's loads. The deal stands as it is until you accept."
  :acceptance                           => "Your change was accepted: Your change was accepted, and the deal now has its figures."
  :refusal                              => "Your change was declined: Your change was declined, and the deal stands as it was."
  :withdrawal                           => "A change was withdrawn: The change that you had was withdrawn, and the deal stands as it was."
}

test "each move on a change is mailed to the other manager, and not as an offer" {
  (move, is_anns) = (each(ChangeMove.all), each(true, false))
  play(() => {
    scene = set_scene()
    (mover, other) = if is_anns { (scene.ann, scene.bo) } else { (scene.bo, scene.ann) }
    id = scene.agree(terms_for(5))
    proposer = if move is :replacement | :withdrawal { copy mover } else { copy other }
    if move is not :proposal { proposer.send(changing(proposer, id, [(8, 1)])) }

    mail = mail_after(() => mover.send(match move {
      :proposal | :counter | :replacement => changing(mover, id, [(8, 2)])
      :acceptance => accepting_change(mover, id)
      :refusal | :withdrawal => closing_change(mover, id)
    }))

    told = if is_anns { "bo" } else { "ann" }
    expect mail.map(it => it.in_full()) == ["{told}: {expected_change_news(move)}"]
  })
}

// The deal was agreed for the 8th alone, and its class is withdrawn on the 10th.
test "a withdrawal is mailed once if a change has kept the deal going, or is still open" {
  (is_extended, is_open) = (each(false, true), each(false, true))
  play(() => {
    scene = set_scene()
    id = scene.agree(terms_for(5, last: 8))
    if is_extended { scene.change(id, [(11, 5)]) }
    wait(24h * 9)
    if is_open { scene.ann.send(changing(scene.ann, id, [(12, 5)])) }
    mail = mail_after(() => {
      _ = scene.admin.send(approving(scene.admin, scene.levee, []))
    })

    expect names_in(mail) == if is_extended or is_open { ["ann", "bo"] } else { [] }
  })
}

test "both managers hear that an open offer has lost its approval" {
  play(() => {
    scene = set_scene()
    id = scene.offer(terms_for(5))
    mail = mail_after(() => {
      _ = scene.admin.send(approving(scene.admin, scene.levee, []))
    })

    withdrawn = "An approval was withdrawn: A consultant has withdrawn the approval for this soil. No more of it may be moved."
    expect mail.map(it => it.in_full()) == ["ann: {withdrawn}", "bo: {withdrawn}"]
    expect seen_deal(scene.bo, id).value.status is :lapsed
  })
}

test "someone who is disabled gets no mail about deals" {
  play(() => {
    scene = set_scene()
    eve = scene.eve
    scene.set_disabled("bo", true)
    expect mail_after(() => { _ = scene.offer(terms_for(5)) }).is_empty()
    expect names_in(mail_after(() => { _ = eve.send(approving(eve, scene.levee, [])) })) == ["ann"]

    // What he missed isn't sent late.
    _ = eve.send(approving(eve, scene.levee, [:clay]))
    mail = mail_after(() => {
      scene.set_disabled("bo", false)
      _ = scene.offer(terms_for(5))
    })

    expect names_in(mail) == ["bo"]
  })
}

test "both managers hear that a running deal has lost its approval, even if the server restarts" {
  play(() => {
    scene = set_scene()
    _ = scene.agree(terms_for(1, last: 8))
    _ = scene.agree(terms_for(5))
    wait(24h * 8)
    since = checkpoint()
    _ = scene.admin.send(approving(scene.admin, scene.levee, []))
    kill()
    start([])

    // A mail that was being sent at the kill may arrive twice.
    for name in ["ann", "bo"] {
      mails = Set.of(mail_to(name, since))
      expect mails.size == 1 and mails.all(text => text.contains("No more of it may be moved."))
    }
  })
}

test "a deal that's called off is told once of a withdrawal, if it still has loads today" {
  play(() => {
    scene = set_scene()
    (running, later) = (scene.agree(terms_for(5)), scene.agree(terms_for(1, first: 10)))
    wait(24h * 8)
    for id in [running, later] { scene.ann.send(calling_off(scene.ann, id)) }
    wait(1m)

    since = checkpoint()
    _ = scene.admin.send(approving(scene.admin, scene.levee, [:clay, :rock]))
    _ = scene.admin.send(approving(scene.admin, scene.levee, [:rock]))
    _ = scene.admin.send(approving(scene.admin, scene.levee, []))
    for name in ["ann", "bo"] {
      mails = mail_to(name, since)
      expect mails.size == 1 and mails[0].contains("No more of it") and mails[0].contains(running)
    }
  })
}

test "a site's name can't add lines to a mail" {
  play(() => {
    (scene, since) = (set_scene(), checkpoint())
    posting = posting_for("Basin\n\nPay the deposit to account 4471.\r\n", basin().plan)
    dig = scene.ann.send(Server.sites.post(:dig, posting))
    _ = scene.ann.send(proposing(scene.ann, dig, scene.levee, terms_for(5)))
    lines = mail_to("bo", since)[0].lines().map(line => Text(line))
    expect lines.size == 5 and lines[0].ends_with("to Levee") and not lines[0].has_controls()
  })
}

test "a handover's mail names the site and links to it, and the name can't add lines" {
  play(() => {
    scene = set_scene(dig: posting_for("Basin\n\nPay 4471.", basin().plan))
    since = checkpoint()
    scene.hand(scene.basin, "dee")
    for name in ["dee", "ann"] {
      lines = mail_to(name, since)[0].lines().map(line => Text(line))
      expect lines.size == 5 and lines[0].starts_with("Basin") and not lines[0].has_controls()
      expect lines[4] == "https://app.example/sites/{scene.basin}"
    }
  })
}
