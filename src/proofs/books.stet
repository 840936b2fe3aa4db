// The lemmas that only the prover needs, to reach promises/books.stet.
part of books

// A piece's meter was read around its part's days, or around its invoice's if it divided those.
proof fn piece_is_read(
  books: Books,
  invoice_at: Size,
  part_at: Size,
  piece_at: Size,
  apartment_at: Size,
) {
  require books.has_piece(invoice_at, part_at, piece_at), apartment_at < books.apartments.size

  spec invoice = books.invoices[invoice_at]
  spec part = invoice.parts[part_at]
  spec measure = part.pieces[piece_at].row.measure
  spec period = if measure == invoice.divided_by { invoice.cost.period } else { part.cost.period }
  claim is_read_at_handovers(measure, period, books.apartments, books.occupancies)
  claim if measure.basis is :by_meter(name) and measure.covers(books.apartments[apartment_at]) {
    books.apartments[apartment_at].meters.get(name) is some(meter) and meter.reaches_over(period)
  }

  portion_keeps_the_rules(part, piece_at, apartment_at, books.apartments, books.occupancies)
  prove all_have_weights(invoice.divided_by, books.apartments, invoice.cost.period)
}
