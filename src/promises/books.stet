// What's proved of all books, and the terms that the claims in books.stet use. None of it runs.
part of books

// The terms

// Whether the cost can be divided by this measure, each part can be shared by its year's rule, and
// no handover lacks a reading.
pub spec fn can_be_added(
  cost: Cost,
  category: Category,
  charged_to: Text?,
  divided_by: Measure,
  apartments: [Apartment],
  occupancies: [Occupancy],
) -> Bool {
  years.divide(cost, divided_by, apartments) returns by_year
    and is_read_at_handovers(divided_by, cost.period, apartments, occupancies)
    and are_parts_read(by_year, category, charged_to, divided_by, apartments, occupancies)
    and can_share_parts(by_year, category, charged_to, apartments)
}

pub spec fn can_share_parts(
  by_year: [Cost],
  category: Category,
  charged_to: Text?,
  apartments: [Apartment],
) -> Bool {
  every each in by_year {
    category.rule_for(charged_to, each.period.last_year()) is some(rule)
      and can_be_cut_and_shared(each, rule, apartments)
  }
}

pub spec fn are_parts_read(
  by_year: [Cost],
  category: Category,
  charged_to: Text?,
  divided_by: Measure,
  apartments: [Apartment],
  occupancies: [Occupancy],
) -> Bool {
  every each in by_year {
    category.rule_for(charged_to, each.period.last_year()) is some(rule)
      and are_rows_read(rule, divided_by, each.period, apartments, occupancies)
  }
}

// Takes the positions of an invoice, one of its parts, and one of that part's pieces.
pub spec fn Books.has_piece(self, invoice_at: Size, part_at: Size, piece_at: Size) -> Bool {
  invoice_at < @invoices.size
    and part_at < @invoices[invoice_at].parts.size
    and piece_at < @invoices[invoice_at].parts[part_at].pieces.size
}

// The promises

// A part's days are days of its invoice, and are all in its own year.
pub proof fn part_keeps_to_its_year(books: Books, invoice_at: Size, part_at: Size) {
  require invoice_at < books.invoices.size and part_at < books.invoices[invoice_at].parts.size

  spec whole = books.invoices[invoice_at].cost.period
  spec days = books.invoices[invoice_at].parts[part_at].cost.period
  claim whole.first <= days.first and days.last <= whole.last
  claim calendar.date(days.first).year == calendar.date(days.last).year

  prove books.invoices[invoice_at].parts.map(part => part.cost).map(cost => cost.period)[part_at]
    == days
  prove whole.by_year().has(days)
  calendar.tiles_are_inside(whole.by_year(), whole)
}

// An apartment has shares of a piece just if it's in the group. Then they cover the part's days,
// and each payer answers for its own.
pub proof fn payers_answer_for_their_shares(
  books: Books,
  invoice_at: Size,
  part_at: Size,
  piece_at: Size,
  apartment_at: Size,
) {
  require books.has_piece(invoice_at, part_at, piece_at)

  spec part = books.invoices[invoice_at].parts[part_at]
  spec piece = part.pieces[piece_at]
  claim piece.split.portions.size == books.apartments.size
  claim if apartment_at < books.apartments.size {
    if piece.row.measure.covers(books.apartments[apartment_at]) {
      tile(piece.split.portions[apartment_at].shares.map(share => share.period), part.cost.period)
    } else {
      piece.split.portions[apartment_at].shares.is_empty()
    }
  }

  claim if apartment_at < books.apartments.size {
    every share in piece.split.portions[apartment_at].shares {
      occupancy.answers_for(share.payer, share.period, books.occupancies[apartment_at].stays)
    }
  }

  // The books claim this of each part, and the lemma spells it out for one portion.
  prove is_cut_and_shared(part, books.apartments, books.occupancies)
  if apartment_at < books.apartments.size {
    portion_keeps_the_rules(part, piece_at, apartment_at, books.apartments, books.occupancies)
  }
}

// An invoice that names an apartment is divided by days, and each part is one piece. In that
// apartment a share counts for its days, and no other apartment has one.
pub proof fn only_its_apartment_is_charged(
  books: Books,
  invoice_at: Size,
  part_at: Size,
  piece_at: Size,
  apartment_at: Size,
) {
  require books.has_piece(invoice_at, part_at, piece_at), apartment_at < books.apartments.size

  spec invoice = books.invoices[invoice_at]
  spec part = invoice.parts[part_at]
  spec piece = part.pieces[piece_at]
  claim if invoice.details.apartment is some(name) {
    invoice.divided_by.basis is :equally
      and part.pieces.size == 1
      and piece.row.measure.basis is :equally
      and piece.split.portions.size == books.apartments.size
      and piece.split.portions[apartment_at].shares.is_empty()
        == (books.apartments[apartment_at].name != name)
  }

  portion_keeps_the_rules(part, piece_at, apartment_at, books.apartments, books.occupancies)
}

// Take any day of a part's period, any of its pieces, and any apartment in that piece's group. One
// share has that day, and no other does. It's the share of whoever lived there then, and the
// cooperative's if nobody did.
pub proof fn each_day_falls_to_whoever_lived_there(
  books: Books,
  invoice_at: Size,
  part_at: Size,
  piece_at: Size,
  apartment_at: Size,
  day: Int,
) {
  require books.has_piece(invoice_at, part_at, piece_at), apartment_at < books.apartments.size

  spec part = books.invoices[invoice_at].parts[part_at]
  spec is_in_group = part.pieces[piece_at].row.measure.covers(books.apartments[apartment_at])
  spec shares = part.pieces[piece_at].split.portions[apartment_at].shares
  spec stays = books.occupancies[apartment_at].stays
  claim shares.count(share => share.period.includes(day))
    == if is_in_group and part.cost.period.includes(day) { 1 } else { 0 }
  claim every share in shares {
    if share.period.includes(day) {
      (share.payer is :cooperative) == stays.all(stay => not stay.includes(day))
        and every stay in stays {
          if stay.includes(day) { share.payer == :household(stay.household) }
        }
    }
  }

  payers_answer_for_their_shares(books, invoice_at, part_at, piece_at, apartment_at)
  if is_in_group {
    calendar.each_day_is_in_one_tile(shares.map(share => share.period), part.cost.period, day)
  }

  // No other stay has that day.
  occupancy.one_stay_at_a_time(books.occupancies[apartment_at], day)
}

// Take any share by a meter, and any day on which another payer had that apartment. A real reading
// comes between that day and the share's days, and the share counts nothing from beyond it.
pub proof fn nobody_pays_for_anothers_use(
  books: Books,
  invoice_at: Size,
  part_at: Size,
  piece_at: Size,
  apartment_at: Size,
  share: Share,
  day: Day,
) {
  require books.has_piece(invoice_at, part_at, piece_at), apartment_at < books.apartments.size

  spec invoice = books.invoices[invoice_at]
  spec piece = invoice.parts[part_at].pieces[piece_at]

  require piece.split.portions[apartment_at].shares.has(share)
  require books.occupancies[apartment_at].payer_on(day) != share.payer

  spec measure = piece.row.measure
  claim if measure.basis is :by_meter(name) {
    books.apartments[apartment_at].meters.get(name) is some(meter)
      and meter.keeps_apart(share.period, day)
  }

  // The meter was read at the handovers of these days, which include the share's.
  spec days = invoice.parts[part_at].cost.period
  spec period = if measure == invoice.divided_by { invoice.cost.period } else { days }
  spec shares = piece.split.portions[apartment_at].shares
  spec occupancy = books.occupancies[apartment_at]
  part_keeps_to_its_year(books, invoice_at, part_at)
  payers_answer_for_their_shares(books, invoice_at, part_at, piece_at, apartment_at)
  piece_is_read(books, invoice_at, part_at, piece_at, apartment_at)
  calendar.tiles_are_inside(shares.map(each => each.period), days)

  // The share's days are all its payer's, so `day` is before or after them.
  answers_for_own_days(occupancy, share.payer, share.period)

  if measure.basis is :by_meter(name)
      and books.apartments[apartment_at].meters.get(name) is some(meter) {
    prove every each: Day { not handover.lacks_reading(meter, occupancy, period, each) } by {
      prove not handover.is_missing(
        MissingReading { apartment: apartment_at, meter: name, day: each },
        measure,
        period,
        books.apartments,
        books.occupancies,
      )
    }

    handover.readings_keep_payers_apart(meter, occupancy, period, share.period, day)
  }
}
