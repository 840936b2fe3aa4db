// The pages about invoices, and about how they were shared.
import ./books { Books, Invoice }
import ./calendar { date }
import ./display { exact_share, money, percent, short_period }
import ./grid { Column }
import ./ledger { Charge, Ledger }
import ./meter { Meter }
import ./page { Page, Row, Section, Step, Table }
import ./parts { Part, Piece }
import ./rules { RuleRow }
import ./years
import ./sharing { Apartment, Cents, Cost, Measure, Portion, Share }

// An invoice is either shared by its category's rule, or charged to one apartment alone. Wherever
// the pages word the two differently, they do so by one of this type's methods.
type Allocation = shared | alone(apartment: Text)

fn allocation_of(invoice: Invoice) -> Allocation {
  if invoice.details.apartment is some(name) { :alone(name) } else { :shared }
}

// These words follow the invoice's amount and period.
fn Allocation.reason_text(self, invoice: Invoice, part: Part) -> Text {
  match self {
    :shared => shared_text(invoice, part)
    :alone(apartment) => ", charged {display.alone(apartment)}"
  }
}

// This is said if some apartment has several shares.
fn Allocation.several_shares_text(self) -> Text {
  match self {
    :shared => "Leftover cents go first among the apartments, and then within each."
    :alone(_) => "It's divided by days among those who had the apartment."
  }
}

// An invoice for one apartment has no pieces to tell of, and no round of cents among apartments.
fn Allocation.working(self, ledger: Ledger, line: Charge) -> List<Step> {
  piece = ledger.piece(line)
  portion = piece.split.portions[line.apartment]
  share = ledger.share(line)
  apartment = ledger.books.apartments[line.apartment]
  match self {
    :shared => piece_steps(ledger.part(line), piece)
      + [days_step(apartment, share)]
      + weight_steps(ledger.books, piece, apartment, share)
      + fraction_steps(piece, share)
      + portion_steps(piece, apartment, portion)
      + rounding_steps(piece, portion, share)
    :alone(_) => [days_step(apartment, share)]
      + day_count_steps(piece, apartment, share)
      + fraction_steps(piece, share)
      + rounding_steps(piece, portion, share)
  }
}

pub fn invoices(books: Books, year: Int) -> Page {
  var listed = List<(Size, Cost)>()
  for invoice_at, invoice in books.invoices {
    if invoice.find_part(year) is some(part_at) {
      listed.push((invoice_at, invoice.parts[part_at].cost))
    }
  }

  listed.sort_by(
    ((invoice_at, cost)) => (books.invoices[invoice_at].details.category, cost.period.first)
  )
  rows = listed.map(((invoice_at, cost)) => {
    each = books.invoices[invoice_at]
    cells: List<Text> = [
      each.details.number,
      each.details.supplier,
      books.categories[each.details.category].name,
      short_period(cost.period),
      money(cost.amount),
      display.part_mark(each),
    ]
    Row { cells, link: :invoice(invoice_at, year) }
  })

  columns = [
    Column { title: "Invoice", content: :name, is_essential: true },
    Column { title: "Supplier", content: :name },
    Column { title: "Category", content: :name },
    Column { title: "Period", content: :dates },
    Column { title: "Amount", content: :number, is_essential: true },
    Column { title: "", content: :number, is_essential: true },
  ]
  total = money(listed.sum(((_, cost)) => cost.amount))
  Page {
    path: ["Invoices {year}"],
    body: :table(Table(columns, rows, ["Total", "", "", "", total, ""])),
  }
}

// Lists everyone who shared that year's part of the invoice.
pub fn sharers(books: Books, invoice_at: Size, year: Int) -> Page {
  invoice = books.invoices[invoice_at]
  part_at = invoice.find_part(year) else panic("only a year that has a part leads here")
  part = invoice.parts[part_at]
  var rows = List<Row>()
  for piece_at, piece in part.pieces {
    section = piece_section(part, piece_at)
    for apartment_at, portion in piece.split.portions {
      for share_at, share in portion.shares {
        cells: List<Text> = [
          books.payer_name(share.payer),
          books.apartments[apartment_at].name,
          short_period(share.period),
          display.weight_in_column(piece.row.measure.basis, share.weight),
          percent(share.weight, piece.split.whole),
          money(share.cents),
          if piece.has_leftover_cent(share.weight, share.cents) { "*" } else { "" },
        ]
        line = Charge {
          invoice: invoice_at,
          part: u32(part_at),
          piece: u32(piece_at),
          apartment: apartment_at,
          share: share_at,
        }

        rows.push(Row { cells, link: :charge(line), section })
      }
    }
  }

  category = books.categories[invoice.details.category]
  columns = [
    Column { title: "Paid by", content: :name, is_essential: true },
    Column { title: "Apt", content: :name },
    Column { title: "Days", content: :dates },
    Column {
      title: if part.pieces is [only] { weight_title(only.row) } else { "Counts for" },
      content: :number,
    },
    Column { title: "Fraction", content: :number },
    Column { title: "Charged", content: :number, is_essential: true },
    Column { title: "", content: :number, is_essential: true },
  ]
  var notes = describe(books, invoice, part)
  if invoice.crosses_new_year() { notes.push(other_years_text(invoice, year)) }
  if part.pieces.size > 1 {
    notes.push("Pieces: {part.pieces.map(piece => money(piece.cost.amount)).join("; ")}.")
  }

  notes.append(left_out(part).map(reason => "Left out: {reason}"))
  if rows.any(row => row.cells.last() == "*") {
    notes.push("A * marks a share that got a leftover cent.")
  }

  if part.pieces.any(piece => piece.split.portions.any(portion => portion.shares.size > 1)) {
    notes.push(allocation_of(invoice).several_shares_text())
  }

  Page {
    path: ["Invoices {year}", category.name, invoice.details.number],
    notes,
    notes_can_grow: true,  // They may list ten years' amounts.
    body: :table(Table(columns, rows, sharers_totals(part))),
  }
}

// It's none if the rule has just one row.
fn piece_section(part: Part, piece_at: Size) -> Section? {
  if part.rule.rows.size == 1 { return none }
  piece = part.pieces[piece_at]
  basis = piece.row.measure.basis
  unit: Text = match basis {
    :equally => "days"
    :by_area => "m² × days"
    :by_meter(_) => piece.row.unit
  }

  Section {
    title: "Piece {piece_at + 1}, {display.rule_row(piece.row)}",
    total: "{money(piece.cost.amount)} for {display.weight(basis, piece.split.whole)} {unit}".trim(),
  }
}

// Of several pieces, only the cents can be added up.
fn sharers_totals(part: Part) -> List<Text> {
  shares = part.pieces.flat_map(piece => piece.split.portions.flat_map(portion => portion.shares))
  cents = money(shares.sum(share => share.cents))
  [piece] = part.pieces else return ["Total", "", "", "", "", cents, ""]
  weight = Size(shares.sum(share => share.weight))
  counted = display.weight_in_column(piece.row.measure.basis, weight)
  ["Total", "", "", counted, percent(weight, piece.split.whole), cents, ""]
}

fn weight_title(row: RuleRow) -> Text {
  match row.measure.basis {
    :equally => "Day count"
    :by_area => "m² × days"
    :by_meter(_) => "Used {row.unit}".trim()
  }
}

// Works out one line of a bill, from the days or the readings to the last cent.
pub fn charge(ledger: Ledger, line: Charge) -> Page {
  books = ledger.books
  invoice = books.invoices[line.invoice]
  category = books.categories[invoice.details.category]
  part = ledger.part(line)
  allocation = allocation_of(invoice)
  payer = books.payer_name(ledger.share(line).payer)
  Page {
    path: [payer, "{part.year()}", category.name, invoice.details.number],
    notes: describe(books, invoice, part),
    notes_can_grow: display.needs_room(category, allocation is :alone(_)),
    body: :steps(allocation.working(ledger, line)),
  }
}

fn describe(books: Books, invoice: Invoice, part: Part) -> List<Text> {
  details = invoice.details
  cost = invoice.cost
  kind = if cost.amount < 0 { "Credit note" } else { "Invoice" }
  about = if details.description.is_empty() { "" } else { ": {details.description}" }
  var notes: List<Text> = [
    "{kind} {details.number} from {details.supplier}{about}",
    "{money(cost.amount)} for {cost.period}{allocation_of(invoice).reason_text(invoice, part)}",
  ]
  if invoice.crosses_new_year() { notes.push(part_text(books, invoice, part)) }
  notes
}

fn shared_text(invoice: Invoice, part: Part) -> Text {
  // Several rows could fill the notes, so each is given below, with its piece.
  if part.rule.rows.size > 1 { return "" }
  has_one_rule = invoice.parts.all(each => each.rule.shares_like(part.rule))
  when = if has_one_rule { "" } else { "in {part.year()} " }
  ", {when}shared {display.rule(part.rule)}"
}

// Shows how the part follows from the whole invoice.
fn part_text(books: Books, invoice: Invoice, part: Part) -> Text {
  amount = invoice.cost.amount
  weight = year_weight(books, invoice, part)
  whole = Size(invoice.parts.sum(each => year_weight(books, invoice, each)))
  first_rule = books.categories[invoice.details.category].rule_for(
    invoice.details.apartment,
    invoice.cost.period.first_year(),
  ) else panic("an invoice has a rule for its first day")
  meter_row = first_rule.first_meter_row()
  (own, all, measure) = if meter_row is some(row) and row.measure == invoice.divided_by {
    (display.metered(weight), display.metered(whole), use_text(row, part))
  } else {
    (weight.with_commas(), whole.with_commas(), Text("days"))
  }

  working = "The {part.year()} part, {short_period(part.cost.period)}, has {own} of the {all} "
    + "{measure}: {money(amount)} × {own} / {all} = {rounded_text(amount, weight, whole, part.cost.amount)}."
  if meter_row is some(row) and row.measure != invoice.divided_by {
    return "{working} It goes by days, since {no_use_text(row)} in the whole period."
  }

  working
}

// These words follow what the row's meter counted. They name the meter, unless it's the only thing
// that the part is shared by.
fn use_text(row: RuleRow, part: Part) -> Text {
  is_only_basis = part.rule.rows.all(each => each.measure.basis == row.measure.basis)
  meter = if is_only_basis { "" } else { " of {row.meter_name()}" }
  users = row.measure.group().map(group => "the group {group}") else "the building"
  "{row.unit}{meter} that {users} used".trim()
}

// What the part counted for when its invoice was divided between the years.
fn year_weight(books: Books, invoice: Invoice, part: Part) -> Size {
  years.weigh_year(part.cost, invoice.divided_by, books.apartments) catch _ {
    panic("it was weighed when it was added")
  }
}

fn other_years_text(invoice: Invoice, year: Int) -> Text {
  others =
    invoice.cost.period.by_year().map(days => date(days.last).year).filter(each => each != year)
  amounts = others.map(other => if invoice.find_part(other) is some(part_at) {
    "{money(invoice.parts[part_at].cost.amount)} in {other}"
  } else {
    "nothing was used in {other}"
  })

  "Other years: {amounts.join("; ")}."
}

// Says of each row that has no piece why that is.
fn left_out(part: Part) -> List<Text> {
  part.rule.rows
    .filter(row => part.pieces.all(piece => piece.row != row))
    .map(
      row => "{display.rule_row(row)}, since {no_use_text(row)} in {short_period(part.cost.period)}."
    )
}

fn no_use_text(row: RuleRow) -> Text {
  users = row.measure.group().map(group => " by the group {group}") else ""
  "no {row.meter_name()} was used{users}"
}

// Shows how the piece follows from the part. There's nothing to show if the rule has one row.
fn piece_steps(part: Part, piece: Piece) -> List<Step> {
  if part.rule.rows.size == 1 { return [] }
  amount = part.cost.amount
  own = piece.row.percent
  all = Size(part.pieces.sum(each => each.row.percent))
  text = "{display.rule_row(piece.row)}: {money(amount)} × {display.percentage(own)} / "
    + "{display.percentage(all)} = {rounded_text(amount, own, all, piece.cost.amount)}"
  var steps = left_out(part).map(reason => Step { label: "Left out", text: reason })
  if steps.size > 0 {
    rest = "The whole part goes to the remaining {display.percentage(all)}%."
    steps.push(Step { label: "", text: rest })
  }

  steps + [Step { label: "Piece", text }]
}

// Gives the exact fraction of the amount, and then the `cents` that it was rounded to.
fn rounded_text(amount: Cents, weight: Size, whole: Size, cents: Cents) -> Text {
  exact = exact_share(amount, weight, whole)
  error = i128(cents.abs()) * whole - i128(amount.abs()) * weight
  if error == 0 { return exact }
  "{exact}, or {money(cents)} {if error > 0 { "with a leftover cent" } else { "in whole cents" }}"
}

fn days_step(apartment: Apartment, share: Share) -> Step {
  state = if share.payer is :cooperative { "was empty" } else { "was lived in" }
  Step { label: "Days", text: "Apartment {apartment.name} {state} {share.period}" }
}

// Shows where the two numbers of the share's fraction come from, if only its apartment pays.
fn day_count_steps(piece: Piece, apartment: Apartment, share: Share) -> List<Step> {
  all_days = piece.cost.period.days().with_noun("day")
  [
    Step { label: "This share", text: share.period.days().with_noun("day") },
    Step { label: "Whole apartment", text: "{apartment.name} alone: {all_days}" },
  ]
}

// Shows where the two numbers of the share's fraction come from, if the piece is shared.
fn weight_steps(books: Books, piece: Piece, apartment: Apartment, share: Share) -> List<Step> {
  basis = piece.row.measure.basis
  own = display.weight(basis, share.weight)
  whole = display.weight(basis, piece.split.whole)
  own_days = share.period.days().with_noun("day")
  all_days = piece.cost.period.days().with_noun("day")
  sharing = books.apartments.filter(each => piece.row.measure.covers(each))
  match basis {
    :equally => comparing(
      own_days,
      "{sharing.size.with_noun("apartment")} × {all_days} = {whole}",
      piece.row.measure,
    )
    :by_area => {
      all_area = display.area(sharing.sum(each => each.area))
      comparing(
        "{display.area(apartment.area)} m² × {own_days} = {own}",
        "{all_area} m² × {all_days} = {whole}",
        piece.row.measure,
      )
    }
    :by_meter(name) => {
      meter = apartment.meters.get(name) else panic("an apartment with a share has the meter")
      unit = piece.row.unit
      readings: List<Step> = [
        Step { label: "Meter before", text: reading_text(meter, share.period.first - 1) },
        Step { label: "Meter after", text: reading_text(meter, share.period.last) },
      ]
      readings + comparing("{own} {unit}".trim(), "{whole} {unit}".trim(), piece.row.measure)
    }
  }
}

fn comparing(own: Str, whole: Str, measure: Measure) -> List<Step> {
  // A name goes in the text, since a label has no room for a long one.
  total = if measure.group() is some(name) {
    Step { label: "Whole group", text: "{name}: {whole}" }
  } else {
    Step { label: "Whole building", text: whole }
  }

  [Step { label: "This share", text: own }, total]
}

fn reading_text(meter: Meter, day: Int) -> Text {
  level = meter.level_on(day) else panic("a shared invoice's readings reach over its period")
  if meter.was_read_on(day) { return "{display.metered(level)}, read on {date(day)}" }
  (before, after) = meter.readings_around(day)
  "{display.metered(level)}, estimated for {date(day)} between the readings of "
    + "{display.metered(before.level)} on {date(before.day)} and "
    + "{display.metered(after.level)} on {date(after.day)}"
}

fn fraction_steps(piece: Piece, share: Share) -> List<Step> {
  fraction = "{fraction_text(piece, share.weight)} = {percent(share.weight, piece.split.whole)}"
  [
    Step { label: "Fraction", text: fraction },
    Step { label: "Exact share", text: product_text(piece, share.weight) },
  ]
}

// Shows what the first round of cents gave the apartment, if it's then divided again.
fn portion_steps(piece: Piece, apartment: Apartment, portion: Portion) -> List<Step> {
  if portion.shares.size == 1 { return [] }
  text = "{product_text(piece, portion.weight)}, charged as {money(portion.cents)}"
  [Step { label: "All of {apartment.name}", text }]
}

fn rounding_steps(piece: Piece, portion: Portion, share: Share) -> List<Step> {
  [
    Step { label: "Rounding", text: rounding_text(piece, portion, share) },
    Step { label: "Charged", text: money(share.cents) },
  ]
}

fn fraction_text(piece: Piece, weight: Size) -> Text {
  basis = piece.row.measure.basis
  "{display.weight(basis, weight)} / {display.weight(basis, piece.split.whole)}"
}

fn product_text(piece: Piece, weight: Size) -> Text {
  amount = piece.cost.amount
  exact = exact_share(amount, weight, piece.split.whole)
  "{money(amount)} × {fraction_text(piece, weight)} = {exact}"
}

// Tells of the round that settled this share's cent. That's the one among the apartments, unless
// the apartment has several shares.
fn rounding_text(piece: Piece, portion: Portion, share: Share) -> Text {
  if piece.is_exact(share.weight) { return "None is needed." }
  (leftover, among) = if portion.shares.size > 1 {
    (
      portion.shares.count(each => piece.has_leftover_cent(each.weight, each.cents)),
      "this apartment's shares",
    )
  } else {
    (
      piece.split.portions.count(each => piece.has_leftover_cent(each.weight, each.cents)),
      "the apartments",
    )
  }

  whole_cents = "In whole cents it's {money(piece.whole_cents(share.weight))}."
  if leftover == 0 { return "{whole_cents} No cent was left over among {among}." }
  outcome = if piece.has_leftover_cent(share.weight, share.cents) { "got one" } else { "got none" }

  "{whole_cents} That leaves {leftover.with_noun("cent")} over among {among}, for the largest "
    + "remainders, or the first of equal ones. This share {outcome}."
}
