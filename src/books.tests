// These tests go from the clerk's files to the shares of each invoice.
import ./generated
import ./load { load }
import ./model

// A share in terms that the files have. `member` is none for the cooperative.
data Seen {
  invoice: Int,
  year: Int,
  piece: Int,
  apartment: Int,
  member: Text?,
  first: Int,
  last: Int,
  weight: Int,
  whole: Int,
  cents: Int,
}

fn shares_in(books: Books) -> List<Seen> {
  var seen = List<Seen>()
  for id, invoice in books.invoices {
    for part in invoice.parts {
      for nth, piece in part.pieces {
        for apartment, portion in piece.split.portions {
          for share in portion.shares {
            seen.push(Seen {
              invoice: id,
              year: part.year(),
              piece: nth,
              apartment,
              member: if share.payer is :household(at) {
                books.households[at].member
              } else {
                none
              },
              first: share.period.first,
              last: share.period.last,
              weight: share.weight,
              whole: piece.split.whole,
              cents: share.cents,
            })
          }
        }
      }
    }
  }

  seen
}

fn modeled(made: generated.Cooperative) -> List<Seen> {
  model.lines(made).map(line => Seen {
    invoice: line.paper,
    year: line.part.year,
    piece: line.piece.nth,
    apartment: line.flat,
    member: line.member.map(at => made.members[at].number),
    first: line.first,
    last: line.last,
    weight: line.weight,
    whole: line.whole,
    cents: line.cents,
  })
}

test "the shares of generated books match a model that goes day by day" (seed: u64) {
  made = generated.of_each_kind(seed)
  expect shares_in(load(made.files(seed))) == modeled(made)
}

test "a year in which no meter moved has no shares, and the other years have the whole invoice" (
  seed: u64,
) {
  var made = generated.cooperative(seed)
  paper = generated.Paper {
    ..made.papers[0],
    first: generated.first_read + 1,
    last: generated.last_read,
  }

  made.papers = [paper]
  made.topics[paper.topic].share_by(:meter(0))
  idle = model.parts(made, paper)[Int(seed % 5)]
  for edit flat in made.flats {
    marks = copy flat.meters[0]
    days = Set.of(marks.map(mark => mark.day) + [idle.first - 1, idle.last]).keys().sorted()
    flat.meters[0] = days.map(day => generated.Mark {
      day,
      level: model.level(marks, if idle.first <= day <= idle.last { idle.first - 1 } else { day }),
    })
  }

  made.read_at_handovers(seed)
  shares = shares_in(load(made.files(seed)))
  expect shares == modeled(made)
  expect shares.all(share => share.year != idle.year)
    and shares.sum(share => share.cents) == paper.cents
}

test "when an apartment stands empty, the cooperative pays for it and nobody else pays more" (
  seed: u64,
  choice: u8,
) {
  var made = generated.of_each_kind(seed)
  before = shares_in(load(made.files(seed)))
  emptied = Int(choice) % made.flats.size
  made.flats[emptied].tenancies.clear()
  after = shares_in(load(made.files(seed)))
  expect after.filter(each => each.apartment != emptied)
    == before.filter(each => each.apartment != emptied)
  expect after.all(each => each.apartment != emptied or each.member is none)
}

// If a change to the generator lost one of these, the tests that use it would still pass.
test "generated books have the cases that are hard to share" {
  var met = Set<Text>()
  for seed in 0..40 {
    made = generated.cooperative(u64(seed))
    lines = model.lines(made)
    for at, line in lines {
      paper = made.papers[line.paper]
      if line.first > line.part.first
          and line.member is some(new)
          and lines[at - 1].member is some(earlier) {
        _ = met.add(if new == earlier { "two stays in a row" } else { "a handover" })
      }

      if line.piece.clause.basis is :meter(which) {
        is_read = made.flats[line.flat].meters[which].any(mark => mark.day == line.last)
        place = if line.last == paper.last {
          "the period's end"
        } else if line.last == line.part.last {
          "New Year"
        } else {
          "a move"
        }

        _ = met.add("{if is_read { "a reading" } else { "an estimate" }} at {place}")
      }

      if line.weight == 0 { _ = met.add("no use") }
      if line.member is none { _ = met.add("a vacancy") }
      if line.rounded.has_cent and line.weight < line.flat_weight and paper.cents < 0 {
        _ = met.add("a credit's cent within an apartment")
      }

      if paper.first < line.part.first { _ = met.add("New Year") }
    }
  }

  expect met.keys().sorted() == [
    "New Year",
    "a credit's cent within an apartment",
    "a handover",
    "a reading at New Year",
    "a reading at a move",
    "a reading at the period's end",
    "a vacancy",
    "an estimate at New Year",
    "an estimate at a move",
    "an estimate at the period's end",
    "no use",
    "two stays in a row",
  ]
}

test "leaving out the rules from later years changes no share of an earlier one" (
  seed: u64,
  choice: u8,
) {
  year = 2023 + Int(choice) % 4
  var made = generated.cooperative(seed, has_bylaws: true, has_charges: each(false, true))
  var earlier = copy made
  for edit topic in earlier.topics {
    topic.bylaws.retain(each => (each.from_year else year) <= year)
  }

  // Both get the readings that either needs.
  while not earlier.gaps().is_empty() {
    earlier.read_at_handovers(seed)
    made.flats = earlier.flats
    made.read_at_handovers(seed)
    earlier.flats = made.flats
  }

  expect shares_in(load(earlier.files(seed))).filter(each => each.year <= year)
    == shares_in(load(made.files(seed))).filter(each => each.year <= year)
}

test "generated bylaws have the cases that are hard to share" {
  var met = Set<Text>()
  for seed in 0..100 {
    made = generated.cooperative(u64(seed), has_bylaws: true)
    for paper in made.papers {
      parts = model.parts(made, paper)
      dividing = model.dividing_clause(made, paper)
      topic = made.topics[paper.topic]
      if paper.crosses_new_year() {
        if dividing?.group is not none { _ = met.add("a group's use divides") }
        if dividing != model.first_meter_clause(made, paper) {
          _ = met.add("days divide in place of a meter")
        }

        if parts[0].first != paper.first { _ = met.add("a first year with no part") }
      }

      for part in parts {
        if topic.clauses_in(part.year) != topic.clauses_in(parts[0].year) {
          _ = met.add("a new rule")
        }

        for piece in model.pieces(made, paper, part) {
          if piece.percents < 10_000 and piece.nth > 0 {
            _ = met.add("a row left out, and two kept")
          }

          if piece.cents == 0 and part.cents != 0 { _ = met.add("a piece of nothing") }
          if made.flats.any(flat => not piece.clause.takes_in(flat)) { _ = met.add("an outsider") }
        }
      }
    }
  }

  expect met.keys().sorted() == [
    "a first year with no part",
    "a group's use divides",
    "a new rule",
    "a piece of nothing",
    "a row left out, and two kept",
    "an outsider",
    "days divide in place of a meter",
  ]
}

test "invoices for one flat change no other share, and fall only on those who had that flat" (
  seed: u64,
) {
  made = generated.cooperative(seed, has_bylaws: each(false, true), has_charges: true)
  shares = shares_in(load(made.files(seed)))
  without = generated.Cooperative {
    ..made,
    papers: made.papers.filter(paper => paper.flat is none),
  }

  expect shares.filter(each => made.papers[each.invoice].flat is none).map(each => Seen {
    ..each,
    invoice: made.papers[..each.invoice].count(paper => paper.flat is none),
  }) == shares_in(load(without.files(seed)))

  for share in shares {
    flat = made.papers[share.invoice].flat else continue
    expect share.apartment == flat
    expect share.member is none
      or made.flats[flat].tenancies.any(each => share.member == made.members[each.member].number)
  }
}

test "generated invoices for one flat have the cases that are hard to share" {
  var met = Set<Text>()
  for seed in 0..40 {
    made = generated.cooperative(u64(seed), has_bylaws: true, has_charges: true)
    for line in model.lines(made) {
      paper = made.papers[line.paper]
      if paper.flat is none { continue }
      clauses = made.topics[paper.topic].clauses_in(line.part.year)
      if clauses.all(clause => not clause.takes_in(made.flats[line.flat])) {
        _ = met.add("a flat outside the group")
      }

      if paper.crosses_new_year() and clauses.any(clause => clause.basis is :meter(_)) {
        _ = met.add("New Year under a meter")
      }

      if line.rounded.has_cent { _ = met.add("a leftover cent at a move") }
      if line.member is none { _ = met.add("a vacancy") }
      if paper.cents < 0 { _ = met.add("a credit") }
    }
  }

  expect met.keys().sorted() == [
    "New Year under a meter",
    "a credit",
    "a flat outside the group",
    "a leftover cent at a move",
    "a vacancy",
  ]
}
