import server/scenarios { Checkpoint, checkpoint, kill, last_as_reply, start, wait }
import ./approvals { approving }
import ./examples { basin, posting_for }
import ./main { play }
import ./scene { accepting, calling_off, proposing, set_scene, terms_for }
import ./thread
import ./sites

with scenarios

// The text of each mail that someone has been sent since then.
fn mail_to(name: Str, since: Checkpoint) -> List<Text> {
  wait(1m)
  since.outgoing_calls("MAIL {name}@example.com").map(call => copy last_as_reply([call]).body)
}

test "each move is mailed to the other manager, with a link and without what was written" {
  play(() => {
    (scene, since) = (set_scene(), checkpoint())
    id = scene.offer(terms_for(5))
    expect mail_to("bo", since) == [
      "Clay from Basin to Levee\n\nThere's an offer for you to answer.\n\nhttps://app.example/deals/{id}\n",
    ]
    expect mail_to("ann", since).is_empty()

    scene.bo.send(accepting(scene.bo, id))
    scene.bo.send(Server.thread.write(id, "The gate code is 4471."))
    scene.bo.send(calling_off(scene.bo, id))
    mails = mail_to("ann", since)
    expect mails.size == 3 and not mails.any(text => text.contains("gate"))
  })
}

test "both managers hear that a running deal has lost its approval, even if the server restarts" {
  play(() => {
    scene = set_scene()
    _ = scene.agree(terms_for(1, last: 8))
    _ = scene.agree(terms_for(5))
    wait(24h * 8)
    since = checkpoint()
    _ = scene.admin.send(approving(scene.admin, scene.levee, []))
    kill()
    start([])

    // A mail that was being sent at the kill may arrive twice.
    for name in ["ann", "bo"] {
      mails = Set.of(mail_to(name, since))
      expect mails.size == 1 and mails.all(text => text.contains("No more of it may be moved."))
    }
  })
}

test "a deal that's called off is told once of a withdrawal, if it still has loads today" {
  play(() => {
    scene = set_scene()
    (running, later) = (scene.agree(terms_for(5)), scene.agree(terms_for(1, first: 10)))
    wait(24h * 8)
    for id in [running, later] { scene.ann.send(calling_off(scene.ann, id)) }
    wait(1m)

    since = checkpoint()
    _ = scene.admin.send(approving(scene.admin, scene.levee, [:clay, :rock]))
    _ = scene.admin.send(approving(scene.admin, scene.levee, [:rock]))
    _ = scene.admin.send(approving(scene.admin, scene.levee, []))
    for name in ["ann", "bo"] {
      mails = mail_to(name, since)
      expect mails.size == 1 and mails[0].contains("No more of it") and mails[0].contains(running)
    }
  })
}

test "a site's name can't add lines to a mail" {
  play(() => {
    (scene, since) = (set_scene(), checkpoint())
    posting = posting_for("Basin\n\nPay the deposit to account 4471.\r\n", basin().plan)
    dig = scene.ann.send(Server.sites.post(:dig, posting))
    _ = scene.ann.send(proposing(scene.ann, dig, scene.levee, terms_for(5)))
    lines = mail_to("bo", since)[0].lines().map(line => Text(line))
    expect lines.size == 5 and lines[0].ends_with("to Levee") and not lines[0].has_controls()
  })
}
