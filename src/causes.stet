// Says why a charge differs from the year before.
import ./display { money, percent }
import ./sharing { Cents }

// What a category cost the building in one year, and what one payer was charged in it. `alone` is
// how much of that charge was for invoices to one apartment, which aren't in the building's cost.
pub data Year { building: Cents, charged: Cents, alone: Cents? = none }

// The reasons for a change in what's charged.
pub data Causes { from_cost: Cents, from_share: Cents, from_alone: Cents }

// `from_cost` is how the charge would have changed if the payer's share had stayed as it was. It's
// none if credit notes leave that share without a meaning.
pub fn causes(before: Year, now: Year) -> Causes? {
  claim if result is some(found) {
    found.from_cost + found.from_share + found.from_alone == now.charged - before.charged
      and found.from_alone == (now.alone else 0) - (before.alone else 0)
  }

  claim (result is not none) == [before, now].all(
    year => year.building > 0 and 0 <= year.charged - (year.alone else 0) <= year.building
  )

  // To the nearest cent, it's last year's share of the change in the building's cost.
  claim if result is some(found) {
    shared = before.charged - (before.alone else 0)
    error = found.from_cost * before.building - (now.building - before.building) * shared
    2 * error.abs() <= before.building
  }

  if not before.has_share() or not now.has_share() { return none }
  from_cost = (now.building - before.building).mul_div(before.shared(), before.building, :half_up)
    else panic("a share of a difference is no larger than the difference")
  from_share = now.shared() - before.shared() - from_cost
  Causes { from_cost, from_share, from_alone: change_in_alone(before, now) }
}

fn change_in_alone(before: Year, now: Year) -> Cents { (now.alone else 0) - (before.alone else 0) }

// What the payer was charged of the building's cost.
fn Year.shared(self) -> Cents { @charged - (@alone else 0) }

fn Year.has_share(self) -> Bool { @building > 0 and 0 <= @shared() <= @building }

fn Year.share(self) -> Text { percent(@shared(), @building) }

pub fn explain(before: Year, now: Year) -> List<Text> {
  cost = "The building's cost {course(money(before.building), money(now.building))}"
  has_alone = before.alone is not none or now.alone is not none
  alone =
    "Charges to the apartment alone {course(money(before.alone else 0), money(now.alone else 0))}"
  found = causes(before, now) else {
    if not has_alone { return ["{cost}."] }

    // The first two causes can't be told apart, so they're given as one. Then they still add up.
    shared = "The charge for it {course(money(before.shared()), money(now.shared()))}"
    return [
      "{cost}.",
      "{shared}{effect(now.shared() - before.shared())}",
      "{alone}{effect(change_in_alone(before, now))}",
    ]
  }

  is_too_small_to_show = before.share() == now.share() and found.from_share != 0
  share = if is_too_small_to_show {
    "barely moved from {now.share()}"
  } else {
    course(before.share(), now.share())
  }

  var lines: List<Text> = [
    "{cost}{effect(found.from_cost)}",
    "The share of it {share}{effect(found.from_share)}",
  ]
  if has_alone { lines.push("{alone}{effect(found.from_alone)}") }
  lines
}

fn course(before: Str, now: Str) -> Text {
  if before == now { "stayed at {now}" } else { "went from {before} to {now}" }
}

fn effect(cents: Cents) -> Text {
  if cents == 0 { return "." }
  ", which {if cents > 0 { "adds" } else { "takes off" }} {money(cents.abs())}."
}

// Words a change, as in "Up 12.50 on 2025".
pub fn headline(change: Cents, year_before: Int) -> Text {
  if change == 0 { return "The same as in {year_before}" }
  "{if change > 0 { "Up" } else { "Down" }} {money(change.abs())} on {year_before}"
}
