// A proposed change to a deal's loads, and what can stand in its way.
import time { Date }
import ../share/posting { Kind }
import ../share/schedule { Figures, loads_on }
import ../share/words
import ./deal { Deal }
import ./diary { Lack }
import ./pair { Obstacle, Pair }

// `side` is whose change it is. `figures` has just the days that it alters.
pub data Change { side: Kind, figures: Figures, proposed_on: Date }

// Why a change can't be proposed, or can't be accepted as it is. The room in a `lack` is what that
// site could give this deal, in place of its present loads.
pub type Snag =
  | has_come(Date)
  | after_the_end(day: Date, last: Date)
  | more_than_agreed(day: Date, agreed: Int)
  | cannot_raise(Obstacle)
  | no_room(side: Kind, lack: Lack)

// Returns the deal as the change would leave it today. Fails with a Snag.
pub fn Change.applied_to(self, id: Str, deal: Deal, pair: Pair, today: Date) -> Deal {
  claim succeeds == @may_be_made(id, deal, pair, today)
  claim if succeeds { @leads_to(result, deal, pair, today) }

  for day, figure in @figures {
    invariant every done, given in @figures {
      _rest.has(done) or @may_give(done, given, deal, pair, today)
    }

    if @proposed_on < day <= today { fail Snag.has_come(day) }
    if deal.status is :called_off(last) | :stopped(last) and day > last {
      fail Snag.after_the_end(day, last)
    }

    agreed = loads_on(deal.agreed(), day)
    if day <= today and figure > agreed { fail Snag.more_than_agreed(day, agreed) }
    if day > today and figure > loads_on(deal.loads(), day) and pair.obstacle() is some(obstacle) {
      fail Snag.cannot_raise(obstacle)
    }
  }

  prove every day, figure in @figures { @may_give(day, figure, deal, pair, today) }
  changed = deal.revised(@figures, today)
  wanted = changed.booking() else panic("only a deal that was agreed can be changed")
  if pair.dig.diary.without(id).lack_of_room(wanted, first: :daily) is some(lack) {
    fail Snag.no_room(:dig, lack)
  }

  if pair.fill.diary.without(id).lack_of_room(wanted, first: :daily) is some(lack) {
    fail Snag.no_room(:fill, lack)
  }

  changed
}

pub spec fn Change.may_be_made(self, id: Str, deal: Deal, pair: Pair, today: Date) -> Bool {
  opaque
  (every day, figure in @figures { @may_give(day, figure, deal, pair, today) })
    and deal.revised(@figures, today).booking() is some(wanted)
    and pair.dig.diary.without(id).has_room_for(wanted)
    and pair.fill.diary.without(id).has_room_for(wanted)
}

pub spec fn Change.leads_to(self, changed: Deal, deal: Deal, pair: Pair, today: Date) -> Bool {
  identical(changed, Deal { ..deal, revision: changed.revision })
    and (every day, figure in @figures { @may_give(day, figure, deal, pair, today) })
    and changed.follows(deal, @figures, today)
}

spec fn Change.may_give(self, day: Date, figure: Int, deal: Deal, pair: Pair, today: Date) -> Bool {
  may_raise = pair.approved.has(pair.dig.soil)
    and (pair.dig.is_listed and not pair.dig.is_held)
    and (pair.fill.is_listed and not pair.fill.is_held)
    and pair.dig.manager_id != pair.fill.manager_id

  (if deal.status is :called_off(last) | :stopped(last) { day <= last } else { true })
    and if day <= today {
      day <= @proposed_on and figure <= loads_on(deal.agreed(), day)
    } else {
      may_raise or figure <= loads_on(deal.loads(), day)
    }
}

pub fn Snag.explain(self, pair: Pair) -> Text {
  match self {
    :has_come(day) =>
      "{words.day_name(day)} was still to come when it was proposed, and has now come."
    :after_the_end(day, last) =>
      "This deal ended on {words.day_name(last)}, so {words.day_name(day)} can't be changed."
    :more_than_agreed(day, agreed) =>
      "{words.day_name(day)} has come, and began with {words.too_few(agreed)} agreed."
    :cannot_raise(obstacle) => "{pair.explain(obstacle)} No day that's still to come can be raised."
    :no_room(side, :on_day(day, room)) => "{pair.site(side).name} has room for {words.too_few(room)} from this deal on {words.day_name(day)}."
    :no_room(side, :in_all(room)) =>
      "{pair.site(side).name}'s total leaves room for {words.too_few(room)} in this deal."
  }
}
