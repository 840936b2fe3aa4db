// Each stay belongs to the household whose number is its position.
fn occupancy_of(stays: [(Day, Day?)]) -> Occupancy {
  var occupancy = Occupancy.new()
  for household, (moved_in, moved_out) in stays {
    occupancy.add(Stay { household, moved_in, moved_out })
  }

  occupancy
}

fn spells_of(stays: [(Day, Day?)], first: Day, last: Day) -> List<(Payer, Day, Day)> {
  spells = occupancy_of(stays).spells(Period { first, last })
  spells.map(spell => (spell.payer, spell.period.first, spell.period.last))
}

test "the cooperative answers for an apartment that was never let" {
  expect spells_of([], 1, 30) == [(:cooperative, 1, 30)]
}

test "the cooperative answers for the days before, between and after the stays" {
  expect spells_of([(5, 10), (20, 25)], 1, 30) == [
    (:cooperative, 1, 4),
    (:household(0), 5, 10),
    (:cooperative, 11, 19),
    (:household(1), 20, 25),
    (:cooperative, 26, 30),
  ]
}

test "a handover from one day to the next leaves no empty day" {
  expect spells_of([(0, 10), (11, none)], 1, 30)
    == [(:household(0), 1, 10), (:household(1), 11, 30)]
}

test "stays just outside the period don't count" {
  expect spells_of([(0, 9), (21, none)], 10, 20) == [(:cooperative, 10, 20)]
}

test "a stay can touch the period by one day" {
  expect spells_of([(0, 10), (20, none)], 10, 20)
    == [(:household(0), 10, 10), (:cooperative, 11, 19), (:household(1), 20, 20)]
}

test "a period can end on the calendar's last day" {
  end: Day = 2_932_896
  expect spells_of([(end, none)], 0, end) == [(:cooperative, 0, end - 1), (:household(0), end, end)]
}

test "two households can't have an apartment on the same day" {
  expect occupancy_of([(0, 10), (10, none)]) fails Overlap { .. }
  expect occupancy_of([(0, none), (500, 600)]) fails Overlap { .. }
}
