import ./examples { figures_for, in_march, march, terms_for }

fn ten_a_day() -> Deal {
  schedule = in_march([(8, 10), (9, 10), (10, 10)])
  offer = Offer { side: :dig, terms: terms_for(10), schedule }
  Deal { dig_id: "basin", fill_id: "levee", offer, status: :agreed }
}

test "a day that's still to come is agreed afresh, and one that has come keeps what it began with" {
  deal = ten_a_day().revised(figures_for([(8, 0), (9, 6), (10, 0), (12, 4)]), march(9))
  expect deal.booking() == in_march([(9, 6), (12, 4)])
  expect deal.agreed() == in_march([(8, 10), (9, 10), (12, 4)])
  expect deal.first_day() == march(9) and deal.last_day() == march(12)

  later = deal.revised(figures_for([(8, 10), (12, 1)]), march(15))
  expect later.booking() == in_march([(8, 10), (9, 6), (12, 1)]) and later.agreed() == deal.agreed()
}

test "a deal that's left with no loads is still agreed, and has no dates" {
  deal = ten_a_day().revised(figures_for([(8, 0), (9, 0), (10, 0)]), march(1))
  expect deal.booking() == in_march([]) and deal.last_day() is none
  expect not deal.is_past(march(31)) and not deal.has_loads_after(march(1))
}

test "a deal that ends early keeps its changed loads up to that day" {
  deal = ten_a_day().revised(figures_for([(8, 3), (11, 5)]), march(1))
  expect Deal { ..deal, status: :called_off(march(9)) }.booking() == in_march([(8, 3), (9, 10)])
}
