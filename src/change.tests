import ../share/schedule { total_of }
import ./deal { Offer, Status }
import ./examples { basin, figures_for, in_march, levee, march, terms_for }
import ./site { Site }

// The basin can load 12 a day until the 12th, and has 100. The levee can tip 10 a day, and
// needs 80. Their deal has 8 a day from the 8th to the 10th, and another has 2 of the levee's on
// the 9th and 50 more from the 15th.
data Sample { deal: Deal, pair: Pair }

fn sample(status: Status = :agreed) -> Sample {
  offer = Offer { side: :dig, terms: terms_for(8), schedule: in_march([(8, 8), (9, 8), (10, 8)]) }
  deal = Deal { dig_id: "basin", fill_id: "levee", offer, status }
  booking = deal.booking() else never
  var dig = Site("ann", :dig, basin()), fill = Site("bo", :fill, levee())
  dig.diary = dig.diary.with_booking("deal", booking)
  other = in_march([(9, 2), (15, 10), (16, 10), (17, 10), (18, 10), (19, 10)])
  fill.diary = fill.diary.with_booking("deal", booking).with_booking("other", other)
  Sample { deal, pair: Pair { dig_id: "basin", dig, fill_id: "levee", fill, approved: [:clay] } }
}

// Gives the deal's new total, or why the change can't be made.
fn Sample.outcome(self, days: [(Int, Int)], today: Int = 1, proposed: Int? = none) -> Text {
  change = Change {
    side: :dig,
    figures: figures_for(days),
    proposed_on: march(proposed else today),
  }

  changed = change.applied_to("deal", @deal, @pair, march(today)) catch snag {
    return snag.explain(@pair)
  }

  "{total_of(changed.booking() else never)}"
}

test "a change has to fit each day's limit in place of the deal's present loads" {
  expect sample().outcome([(8, 10), (10, 10)]) == "28"
  expect sample().outcome([(9, 9)])
    == "Levee has room for only 8 loads from this deal on Tue, Mar 9."
  expect sample().outcome([(8, 13)])
    == "Basin has room for only 12 loads from this deal on Mon, Mar 8."
  expect sample().outcome([(5, 1)]) == "Levee has room for no loads from this deal on Fri, Mar 5."
}

test "a change has to fit each total in place of the deal's present loads" {
  expect sample().outcome([(11, 4)]) == "28" and sample().outcome([(8, 2), (11, 10)]) == "28"
  expect sample().outcome([(11, 5)]) == "Levee's total leaves room for only 28 loads in this deal."
}

test "a day that has come can't go above what it began with" {
  expect sample().outcome([(8, 9)], today: 7) == "25"
  expect sample().outcome([(8, 9)], today: each(8, 20))
    == "Mon, Mar 8 has come, and began with only 8 loads agreed."
  expect sample().outcome([(11, 1)], today: 11)
    == "Thu, Mar 11 has come, and began with no loads agreed."
}

test "a change is too late once a day that it was planning has come" {
  expect sample().outcome([(8, 1), (10, 1)], today: 9, proposed: 8) == "10"
  expect sample().outcome([(8, 1), (10, 1)], today: 10, proposed: 9)
    == "Wed, Mar 10 was still to come when it was proposed, and has now come."
}

test "while a site is off the board, a day that's still to come can only go down" {
  var held = sample()
  (held.pair.dig.is_listed, held.pair.fill.is_held) = each((false, false), (true, true))
  expect held.outcome([(8, 0), (10, 7)], today: 8) == "15"
  expect held.outcome([(8, 0), (10, 9)], today: 8)
    .ends_with("is off the board. No day that's still to come can be raised.")
}

test "a deal that has ended can only be changed up to that day" {
  ended = sample(status: each(Status.called_off(march(9)), Status.stopped(march(9))))
  expect ended.outcome([(9, 3)], today: 12) == "11"
  expect ended.outcome([(10, 3)], today: each(9, 12))
    == "This deal ended on Tue, Mar 9, so Wed, Mar 10 can't be changed."
}
