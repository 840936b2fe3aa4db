// Who lived in an apartment when, and so who pays for each of its days.
import ./calendar { Day, Period, tile }

// A household is known by its position in the list of households.
pub type Payer = household(Size) | cooperative

// The household lives there on both days. `moved_out` is none while it still does.
pub data Stay { household: Size, moved_in: Day, moved_out: Day? }
  where moved_out is not some(last) or moved_in <= last

// A run of days that one payer answers for.
pub data Spell { payer: Payer, period: Period }

pub data Overlap { earlier: Stay }

// The stays in one apartment.
pub type Occupancy { pub readonly stays: List<Stay> = [] }
  // They're in order, and no two share a day.
  claim every j in 0..@stays.size {
    every i in 0..j { @stays[i].ends_before(@stays[j].moved_in) }
  }

pub fn Stay.ends_before(self, day: Day) -> Bool { @moved_out is some(last) and last < day }

pub spec fn Stay.includes(self, day: Int) -> Bool {
  @moved_in <= day and (@moved_out is not some(last) or day <= last)
}

// Whether the household lived there on every day of the period.
pub spec fn Stay.covers(self, period: Period) -> Bool {
  @moved_in <= period.first and (@moved_out is not some(last) or period.last <= last)
}

// Whether the household lived there on no day of the period.
pub spec fn Stay.misses(self, period: Period) -> Bool {
  period.last < @moved_in or (@moved_out is some(last) and last < period.first)
}

// A household answers only for days on which it lived there, and the cooperative only for days on
// which nobody did.
pub spec fn answers_for(payer: Payer, period: Period, stays: [Stay]) -> Bool {
  match payer {
    :household(id) => stays.any(stay => stay.household == id and stay.covers(period))
    :cooperative => stays.all(stay => stay.misses(period))
  }
}

// So whoever lived there on a day is the only one who can answer for it.
pub proof fn one_stay_at_a_time(occupancy: Occupancy, day: Int) {
  claim every i, one in occupancy.stays {
    every j, other in occupancy.stays {
      if one.includes(day) and other.includes(day) { i == j }
    }
  }
}

// Who had the apartment on that day.
pub spec fn Occupancy.payer_on(self, day: Int) -> Payer {
  stay = @stays.first_where(each => each.includes(day)) else return :cooperative
  :household(stay.household)
}

// Whether that's the last day of one payer's before another's. Two stays of one household in a row
// have no handover between them.
pub spec fn Occupancy.changes_hands_after(self, day: Int) -> Bool {
  @payer_on(day) != @payer_on(day + 1)
}

pub proof fn answers_for_own_days(occupancy: Occupancy, payer: Payer, period: Period) {
  require answers_for(payer, period, occupancy.stays)
  claim every day in period.first..=period.last { occupancy.payer_on(day) == payer }
}

pub proof fn payers_change_by_handovers(occupancy: Occupancy, earlier: Day, later: Day) {
  require earlier <= later and occupancy.payer_on(earlier) != occupancy.payer_on(later)
  claim any day in earlier..later { occupancy.changes_hands_after(day) }
  decreases later - earlier

  if not occupancy.changes_hands_after(earlier) {
    payers_change_by_handovers(occupancy, earlier + 1, later)
  }
}

pub fn Occupancy.new() -> Occupancy { Occupancy {} }

// Adds the next stay, which has to begin after the latest one has ended.
pub fn Occupancy.add(edit self, stay: Stay) {
  claim fails == ((old @stays).last() is some(latest) and not latest.ends_before(stay.moved_in))
  claim @stays == if succeeds { old @stays + [stay] } else { old @stays }

  if @stays.last() is some(earlier) and not earlier.ends_before(stay.moved_in) {
    fail Overlap { earlier }
  }

  @stays.push(stay)
}

// Cuts the period wherever someone moves in or out.
pub fn Occupancy.spells(self, period: Period) -> List<Spell> {
  claim tile(result.map(spell => spell.period), period)
  claim every spell in result { answers_for(spell.payer, spell.period, @stays) }

  var spells = List<Spell>(), next: Int = period.first
  while next <= period.last {
    invariant if spells.is_empty() {
      next == period.first
    } else {
      spells[0].period.first == period.first and spells[spells.size - 1].period.last == next - 1
    }

    spell = @first_spell(Period { first: next, last: period.last })
    spells.push(spell)
    next = spell.period.last + 1
  }

  spells
}

// Returns the outgoing payer's last day, for each handover between two days of the period.
pub fn Occupancy.handovers(self, period: Period) -> List<Day> {
  claim every day: Day {
    result.has(day) == (period.first <= day < period.last and @changes_hands_after(day))
  }

  var days = List<Day>(), spell = @first_spell(period)
  while spell.period.last < period.last {
    invariant period.first <= spell.period.first and spell.period.last <= period.last
    invariant every day in spell.period.first..=spell.period.last { @payer_on(day) == spell.payer }

    // The handovers before this spell have been found.
    invariant every day: Day {
      days.has(day) == (period.first <= day < spell.period.first and @changes_hands_after(day))
    }

    next = @first_spell(Period { first: spell.period.last + 1, last: period.last })
    if next.payer != spell.payer { days.push(spell.period.last) }
    spell = next
  }

  days
}

// Returns the spell with which the period begins.
fn Occupancy.first_spell(self, period: Period) -> Spell {
  claim result.period.first == period.first and result.period.last <= period.last
  claim answers_for(result.payer, result.period, @stays)
  claim every day in result.period.first..=result.period.last { @payer_on(day) == result.payer }

  stay = @stays.first_where(each => not each.ends_before(period.first))
    else return Spell { payer: :cooperative, period }
  if stay.moved_in > period.first {
    last_empty = min(stay.moved_in - 1, period.last)
    return Spell { payer: :cooperative, period: Period { ..period, last: last_empty } }
  }

  last = min(stay.moved_out else period.last, period.last)
  Spell { payer: :household(stay.household), period: Period { ..period, last } }
}
