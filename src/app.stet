// Where the clerk is, and where she can go from there. This module doesn't draw or read keys.
import ./bill_pages
import ./invoice_pages
import ./ledger { Charge, Ledger }
import ./page { Page, Place }

// A page as the clerk has it. The state is copied for every key, so its large parts are frozen.
pub data Visit {
  place: Place,
  page: Frozen<Page>,

  // What she's typing to find a row, or none if she isn't.
  query: Text? = none,

  // The positions of the rows that match it, and which of those is selected.
  shown: Frozen<List<Size>>,
  selected: Size = 0,
}

pub type Move =
  | open
  | to_sharers
  | to_bill
  | to_households
  | to_invoices
  | to_earlier_year
  | to_later_year

// `trail` has the visits that led to this one, the oldest first.
pub type App { ledger: Frozen<Ledger>, pub readonly visit: Visit, trail: List<Visit> = [] }

// Starts at the households of the latest year in which some invoice has its first part. Any later
// year has only the ends of earlier invoices.
pub fn App.new(take ledger: Ledger) -> App {
  year = ledger.books.invoices.map(invoice => invoice.parts[0].year()).max()
    else panic("books without an invoice aren't loaded")
  visit = visit_to(ledger, :households(year))
  App { ledger: Frozen.of(ledger), visit }
}

fn visit_to(ledger: Ledger, place: Place) -> Visit {
  page = match place {
    :households(year) => bill_pages.households(ledger, year)
    :bill(payer, year) => bill_pages.bill(ledger, payer, year)
    :category(payer, year, id) => bill_pages.category(ledger, payer, year, id)
    :charge(line) => invoice_pages.charge(ledger, line)
    :invoices(year) => invoice_pages.invoices(ledger.books, year)
    :invoice(id, year) => invoice_pages.sharers(ledger.books, id, year)
  }

  Visit { place, shown: Frozen.of(matching_rows(page, "")), page: Frozen.of(page) }
}

fn matching_rows(page: Page, query: Str) -> List<Size> {
  if page.body is :table(table) { table.find(query) } else { [] }
}

pub fn App.select(edit self, row: Size) { @visit.selected = row }

pub fn App.search(edit self, query: Str) {
  @visit.query = Text(query)
  @visit.shown = Frozen.of(matching_rows(@visit.page.value, query))
  @visit.selected = 0
}

// Shows every row again, and keeps the one that was found selected.
pub fn App.end_search(edit self) {
  found = @visit.shown.value.get(@visit.selected) else 0
  @visit.query = none
  @visit.shown = Frozen.of(matching_rows(@visit.page.value, ""))
  @visit.selected = found
}

fn App.selected_link(self) -> Place? {
  :table(table) = @visit.page.body else return none
  table.rows[try @visit.shown.value.get(@visit.selected)].link
}

// The charge that's selected or shown.
fn App.charge(self) -> Charge? {
  place = @selected_link() else @visit.place
  :charge(line) = place else return none
  line
}

fn App.year(self) -> Int {
  match @visit.place {
    :households(year) | :bill(_, year) | :category(_, year, _) => year
    :invoices(year) | :invoice(_, year) => year
    :charge(line) => @ledger.part(line).year()
  }
}

// The years that there's a page like this one for. An invoice has one for each of its parts.
fn App.years(self) -> List<Int> {
  :invoice(id, _) = @visit.place else return @ledger.years
  @ledger.books.invoices[id].parts.map(part => part.year())
}

// Returns where this move leads from here, or none if it leads nowhere new.
pub fn App.destination(self, move: Move) -> Place? {
  place: Place = match move {
    :open => try @selected_link()
    :to_sharers => :invoice((try @charge()).invoice, @year())
    :to_bill => :bill(@ledger.share(try @charge()).payer, @year())
    :to_households => :households(@year())
    :to_invoices => :invoices(@year())
    :to_earlier_year => try @visit.place.in_year(try @years().last_where(year => year < @year()))
    :to_later_year => try @visit.place.in_year(try @years().first_where(year => year > @year()))
  }

  if place == @visit.place { none } else { place }
}

pub fn App.go(edit self, move: Move) {
  place = @destination(move) else return
  if move is :to_earlier_year | :to_later_year { return @change_year(place) }
  var next = visit_to(@ledger.value, place)

  // After turning around, the clerk sees her household among the others.
  if @charge() is some(line) { next.select_link(:charge(line)) }
  if @visit.query is not none { @end_search() }
  @trail.push(replace(edit @visit, next))
}

// The page takes the place of this one, so going back still leads up a level.
fn App.change_year(edit self, place: Place) {
  was_selected = @selected_link()
  @visit = visit_to(@ledger.value, place)
  if was_selected?.in_year(@year()) is some(same) { @visit.select_link(same) }
  if was_selected is some(:charge(line)) { @select_payer_of(line) }
}

// Selects that payer's first share, in the same apartment if it has one there.
fn App.select_payer_of(edit self, line: Charge) {
  :table(table) = @visit.page.body else return
  payer = @ledger.share(line).payer
  own = table.rows.filter_map(
    row => if row.link is :charge(each) and @ledger.share(each).payer == payer {
      some(each)
    } else {
      none
    }
  )
  nearest = own.min_by(each => each.apartment != line.apartment) else return
  @visit.select_link(:charge(nearest))
}

fn Visit.select_link(edit self, place: Place) {
  :table(table) = @page.body else return
  if table.rows.find_where(row => row.link == place) is some(at) { @selected = at }
}

pub fn App.can_go_back(self) -> Bool { not @trail.is_empty() }

pub fn App.go_back(edit self) {
  if @trail.pop() is some(earlier) { @visit = earlier }
}
