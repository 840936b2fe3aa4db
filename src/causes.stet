// Says why a charge differs from the year before.
import ./display { money, percent }
import ./sharing { Cents }

// What a category cost the building in one year, and what one payer was charged of that.
pub data Year { building: Cents, charged: Cents }

// The two reasons for a change in what's charged.
pub data Causes { from_cost: Cents, from_share: Cents }

// `from_cost` is how the charge would have changed if the payer's share had stayed as it was. It's
// none if credit notes leave that share without a meaning.
pub fn causes(before: Year, now: Year) -> Causes? {
  claim if result is some(found) {
    found.from_cost + found.from_share == now.charged - before.charged
  }

  claim (result is not none)
    == [before, now].all(year => year.building > 0 and 0 <= year.charged <= year.building)

  // To the nearest cent, it's last year's share of the change in the building's cost.
  claim if result is some(found) {
    error = found.from_cost * before.building - (now.building - before.building) * before.charged
    2 * error.abs() <= before.building
  }

  if not before.has_share() or not now.has_share() { return none }
  from_cost = (now.building - before.building).mul_div(before.charged, before.building, :half_up)
    else panic("a share of a difference is no larger than the difference")
  Causes { from_cost, from_share: now.charged - before.charged - from_cost }
}

fn Year.has_share(self) -> Bool { @building > 0 and 0 <= @charged <= @building }

fn Year.share(self) -> Text { percent(@charged, @building) }

pub fn explain(before: Year, now: Year) -> List<Text> {
  cost = "The building's cost {course(money(before.building), money(now.building))}"
  found = causes(before, now) else return ["{cost}."]
  is_too_small_to_show = before.share() == now.share() and found.from_share != 0
  share = if is_too_small_to_show {
    "barely moved from {now.share()}"
  } else {
    course(before.share(), now.share())
  }

  ["{cost}{effect(found.from_cost)}", "The share of it {share}{effect(found.from_share)}"]
}

fn course(before: Str, now: Str) -> Text {
  if before == now { "stayed at {now}" } else { "went from {before} to {now}" }
}

fn effect(cents: Cents) -> Text {
  if cents == 0 { return "." }
  ", which {if cents > 0 { "adds" } else { "takes off" }} {money(cents.abs())}."
}

// Words a change, as in "Up 12.50 on 2025".
pub fn headline(change: Cents, year_before: Int) -> Text {
  if change == 0 { return "The same as in {year_before}" }
  "{if change > 0 { "Up" } else { "Down" }} {money(change.abs())} on {year_before}"
}
