// These tests go from the clerk's files to the shares of each invoice.
import ./generated
import ./load { load }
import ./model

// A share in terms that the files have. `member` is none for the cooperative.
data Seen {
  invoice: Int,
  apartment: Int,
  member: Text?,
  first: Int,
  last: Int,
  weight: Int,
  whole: Int,
  cents: Int,
}

fn shares_in(books: Books) -> List<Seen> {
  var seen = List<Seen>()
  for id, invoice in books.invoices {
    for apartment, portion in invoice.split.portions {
      for share in portion.shares {
        seen.push(Seen {
          invoice: id,
          apartment,
          member: if share.payer is :household(at) { books.households[at].member } else { none },
          first: share.period.first,
          last: share.period.last,
          weight: share.weight,
          whole: invoice.split.whole,
          cents: share.cents,
        })
      }
    }
  }

  seen
}

test "the shares of generated books match a model that goes day by day" (seed: u64) {
  made = generated.cooperative(seed)
  expect shares_in(load(made.files(seed))) == model.lines(made).map(line => Seen {
    invoice: line.paper,
    apartment: line.flat,
    member: line.member.map(at => made.members[at].number),
    first: line.first,
    last: line.last,
    weight: line.weight,
    whole: line.whole,
    cents: line.cents,
  })
}

test "when an apartment stands empty, the cooperative pays for it and nobody else pays more" (
  seed: u64,
  choice: u8,
) {
  var made = generated.cooperative(seed)
  before = shares_in(load(made.files(seed)))
  emptied = Int(choice) % made.flats.size
  made.flats[emptied].tenancies.clear()
  after = shares_in(load(made.files(seed)))
  expect after.filter(each => each.apartment != emptied)
    == before.filter(each => each.apartment != emptied)
  expect after.all(each => each.apartment != emptied or each.member is none)
}

// If a change to the generator lost one of these, the tests that use it would still pass.
test "generated books have the cases that are hard to share" {
  var met = Set<Text>()
  for seed in 0..40 {
    made = generated.cooperative(u64(seed))
    lines = model.lines(made)
    for at, line in lines {
      paper = made.papers[line.paper]
      if line.first > paper.first
          and line.member is some(new)
          and lines[at - 1].member is some(earlier) {
        _ = met.add(if new == earlier { "two stays in a row" } else { "a handover" })
      }

      if made.topics[paper.topic].basis is :meter(which) {
        is_read = made.flats[line.flat].meters[which].any(mark => mark.day == line.last)
        place = if line.last == paper.last { "the period's end" } else { "a move" }
        _ = met.add("{if is_read { "a reading" } else { "an estimate" }} at {place}")
      }

      if line.weight == 0 { _ = met.add("no use") }
      if line.member is none { _ = met.add("a vacancy") }
      if line.rounded.has_cent and line.weight < line.flat_weight and paper.cents < 0 {
        _ = met.add("a credit's cent within an apartment")
      }

      if generated.date_of(paper.first).year < model.year(paper) { _ = met.add("New Year") }
    }
  }

  expect met.keys().sorted() == [
    "New Year",
    "a credit's cent within an apartment",
    "a handover",
    "a reading at a move",
    "a reading at the period's end",
    "a vacancy",
    "an estimate at a move",
    "an estimate at the period's end",
    "no use",
    "two stays in a row",
  ]
}
