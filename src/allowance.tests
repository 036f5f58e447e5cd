import server/scenarios
import ./account { joined }
import ./examples { basin }
import ./main { play }
import ./scene { has_worked }
import ./sites

with scenarios

test "one account can't post sites without end" {
  play(() => {
    ann = joined("ann")
    replies = List.filled_by(250, _ => ann.post_call(Server.sites.post(:dig, basin())))
    expect replies.count(has_worked) == 200
  })
}
