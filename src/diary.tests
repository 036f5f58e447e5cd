import json
import ../share/room { Terms }
import ./examples { basin, in_march, levee, march, plan_for }

// The basin can load 12 a day. It has 12 agreed for the 2nd, 9 for the 3rd and 3 for the 10th.
fn busy_basin() -> Diary {
  empty = Diary { limits: Limits { plan: basin().plan } }
  one = empty.with_booking("a", in_march([(2, 8), (3, 9)]))
  one.with_booking("b", in_march([(2, 4), (10, 3)]))
}

test "a site has room only on its working days, less what's agreed" {
  diary = busy_basin()
  expect [1, 2, 3, 4, 6, 7, 10, 12, 15].map(day => diary.free_on(march(day)))
    == [0, 0, 3, 12, 0, 0, 9, 12, 0]
  expect diary.left() == 76
}

test "loads fit up to a day's limit and the total, and no further" {
  diary = busy_basin()
  expect diary.has_room_for(in_march([(3, 3)])) and not diary.has_room_for(in_march([(3, 4)]))
  expect not diary.has_room_for(in_march([(each(2, 6, 15), 1)]))

  full_days = [(4, 12), (5, 12), (8, 12), (9, 12), (11, 12), (12, 12)]
  expect diary.has_room_for(in_march(full_days + [(10, 4)]))
  expect not diary.has_room_for(in_march(full_days + [(10, 5)]))
}

test "loads that don't fit are told the limit that they break, or the first if they break both" {
  diary = busy_basin()
  (first, full_days) = (each(Limit.all), [(4, 12), (5, 12), (8, 12), (9, 12), (11, 12), (12, 12)])
  expect diary.lack_of_room(in_march(full_days + [(3, 3)]), first) is none
  expect diary.lack_of_room(in_march([(3, 4)]), first) == Lack.on_day(march(3), 3)
  expect diary.lack_of_room(in_march(full_days + [(10, 5)]), first) == Lack.in_all(76)
  expect diary.lack_of_room(in_march(full_days + [(3, 5)]), first)
    == if first is :daily { Lack.on_day(march(3), 3) } else { Lack.in_all(76) }
}

test "a plan can't be cut below what's agreed" {
  (diary, today) = (busy_basin(), march(1))
  expect diary.with_plan(plan_for(2, 10, 12, 24), today, emptied: Set()).left() == 0
  expect diary.with_plan(plan_for(2, 12, 12, 23), today, emptied: Set()) fails :in_all(24)
  expect diary.with_plan(plan_for(2, 12, 11, 100), today, emptied: Set()) fails e
    and e == :on_day(march(2), 12)
  expect diary.with_plan(plan_for(2, 9, 12, 100), today, emptied: Set()) fails e
    and e == :on_day(march(10), 3)
}

test "a site can slow down once its busy days are settled" {
  slower = busy_basin().with_plan(plan_for(2, 12, 5, 100), march(3), emptied: Set())
  expect [2, 3, 4, 10].map(day => Int(slower.limits.on(march(day)))) == [12, 12, 5, 5]
}

test "a settled day whose loads were recorded as 0 keeps its limit too" {
  emptied = Set.of([march(4), march(8)])
  slower = busy_basin().with_plan(plan_for(2, 12, 5, 100), march(5), emptied)
  expect [3, 4, 5, 8].map(day => Int(slower.limits.on(march(day)))) == [12, 12, 5, 5]
}

test "a day can have its own limit, unless more is agreed for it" {
  diary = busy_basin().with_day_limit(march(4), 0).with_day_limit(march(6), 5)
  expect diary.free_on(march(4)) == 0 and diary.free_on(march(6)) == 5
  expect diary.with_day_limit(march(3), 8) fails e and e == :on_day(march(3), 9)
  expect diary.with_day_limit(march(4), 12).limits.special_days.keys() == [march(6)]
}

test "a Saturday that was closed stays closed when the site begins to work Saturdays" {
  plan = Plan { ..basin().plan, weekdays: basin().plan.weekdays + [:saturday] }
  diary = busy_basin().with_day_limit(march(6), 0).with_plan(plan, march(1), emptied: Set())
  expect diary.free_on(march(6)) == 0
}

// ## Two sites

fn shared_room(today: Int) -> Room {
  fill = Diary { limits: Limits { plan: levee().plan } }
  busy_basin().room(march(today)).shared_with(fill.room(march(today)))
}

test "two sites share the days from tomorrow on that both work, at the slower one's pace" {
  expect shared_room(1).by_day == in_march([(8, 10), (9, 10), (10, 9), (11, 10), (12, 10)])
  expect [1, 7, 8, 11, 12].map(today => shared_room(today).most()) == [49, 49, 39, 10, 0]
  expect shared_room(12).fullest_terms() is none
}

test "an offer fills the earliest days first, and ends with a part day" {
  terms = Terms { per_day: 10, first_day: march(9), last_day: march(19), at_most: 22 }
  expect shared_room(1).spread(terms) == in_march([(9, 10), (10, 9), (11, 3)])
}

test "a room whose days are out of order can't be read" {
  expect json.try_decode<Room>(`{"by_day":{"2027-03-08":1,"2027-03-09":2},"in_all":3}`)?.most() == 3
  expect json.try_decode<Room>(`{"by_day":{"2027-03-09":2,"2027-03-08":1},"in_all":3}`) is none
}

type MarchDay = Int where 1 <= it <= 31
type Few = Int where 1 <= it <= 9

data SmallSite {
  days: (MarchDay, MarchDay),
  per_day: Few,
  tens: Few,
  booked: List<(MarchDay, Few)>,
}

// Returns a diary with as many of the bookings as fit, and what that leaves on each day of March
// and in all, worked out with plain lists.
fn diary_and_model(site: SmallSite) -> (Diary, List<Int>, Int) {
  (first, last) = (min(site.days.0, site.days.1), max(site.days.0, site.days.1))
  var diary = Diary { limits: Limits { plan: plan_for(first, last, site.per_day, site.tens * 10) } }
  var left: Int = site.tens * 10
  var free = List.filled_by(32, day => {
    if first <= day <= last and (day + 6) % 7 < 5 { Int(site.per_day) } else { 0 }
  })

  for number, (day, loads) in site.booked {
    fits = loads <= free[day] and loads <= left
    expect diary.has_room_for(in_march([(day, loads)])) == fits
    if not fits { continue }
    diary = diary.with_booking("{number}", in_march([(day, loads)]))
    free[day] -= loads
    left -= loads
  }

  (diary, free, left)
}

test "the fullest offer moves what one truck at a time would" (
  dig: SmallSite,
  fill: SmallSite,
  today: MarchDay,
) {
  (dig_diary, dig_free, dig_left) = diary_and_model(dig)
  (fill_diary, fill_free, fill_left) = diary_and_model(fill)
  var moved = List.filled(32, 0), trucks = 0
  for day in today + 1..=31 {
    while moved[day] < dig_free[day]
        and moved[day] < fill_free[day]
        and trucks < dig_left
        and trucks < fill_left {
      moved[day] += 1
      trucks += 1
    }
  }

  shared = dig_diary.room(march(today)).shared_with(fill_diary.room(march(today)))
  expect shared.most() == trucks
  offered = shared.fullest_terms().map(terms => shared.spread(terms)) else Schedule()
  for day in 1..=31 { expect loads_on(offered, march(day)) == moved[day] }
}
