import ./examples { basin, in_march, march, plan_for }

// The basin can load 12 a day. It has 12 agreed for the 2nd, 9 for the 3rd and 3 for the 10th.
fn busy_basin() -> Diary {
  empty = Diary { limits: Limits { plan: basin().plan } }
  one = empty.with_booking("a", in_march([(2, 8), (3, 9)]))
  one.with_booking("b", in_march([(2, 4), (10, 3)]))
}

test "a site has room only on its working days, less what's agreed" {
  diary = busy_basin()
  expect [1, 2, 3, 4, 6, 7, 10, 12, 15].map(day => diary.free_on(march(day)))
    == [0, 0, 3, 12, 0, 0, 9, 12, 0]
  expect diary.left() == 76
}

test "loads fit up to a day's limit and the total, and no further" {
  diary = busy_basin()
  expect diary.has_room_for(in_march([(3, 3)])) and not diary.has_room_for(in_march([(3, 4)]))
  expect not diary.has_room_for(in_march([(each(2, 6, 15), 1)]))

  full_days = [(4, 12), (5, 12), (8, 12), (9, 12), (11, 12), (12, 12)]
  expect diary.has_room_for(in_march(full_days + [(10, 4)]))
  expect not diary.has_room_for(in_march(full_days + [(10, 5)]))
}

test "a plan can't be cut below what's agreed" {
  (diary, today) = (busy_basin(), march(1))
  expect diary.with_plan(plan_for(2, 10, 12, 24), today).left() == 0
  expect diary.with_plan(plan_for(2, 12, 12, 23), today) fails :in_all(24)
  expect diary.with_plan(plan_for(2, 12, 11, 100), today) fails e and e == :on_day(march(2), 12)
  expect diary.with_plan(plan_for(2, 9, 12, 100), today) fails e and e == :on_day(march(10), 3)
}

test "a site can slow down once its busy days are settled" {
  slower = busy_basin().with_plan(plan_for(2, 12, 5, 100), march(3))
  expect [2, 3, 4, 10].map(day => Int(slower.limits.on(march(day)))) == [12, 12, 5, 5]
}

test "a day can have its own limit, unless more is agreed for it" {
  diary = busy_basin().with_day_limit(march(4), 0).with_day_limit(march(6), 5)
  expect diary.free_on(march(4)) == 0 and diary.free_on(march(6)) == 5
  expect diary.with_day_limit(march(3), 8) fails e and e == :on_day(march(3), 9)
  expect diary.with_day_limit(march(4), 12).limits.special_days.keys() == [march(6)]
}
