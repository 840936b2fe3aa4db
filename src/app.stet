// Where the clerk is, and where she can go from there. This module doesn't draw or read keys.
import ./bill_pages
import ./invoice_pages
import ./ledger { Ledger }
import ./page { Page, Place }

// A page as the clerk has it. The state is copied for every key, so its large parts are frozen.
pub data Visit { place: Place, page: Frozen<Page>, selected: Size = 0 }

// `trail` has the visits that led to this one, the oldest first.
pub type App { ledger: Frozen<Ledger>, pub readonly visit: Visit, trail: List<Visit> = [] }

// Starts at the households of the latest year.
pub fn App.new(take ledger: Ledger) -> App {
  year = ledger.years.last() else panic("books without an invoice aren't loaded")
  visit = visit_to(ledger, :households(year))
  App { ledger: Frozen.of(ledger), visit }
}

fn visit_to(ledger: Ledger, place: Place) -> Visit {
  page = match place {
    :households(year) => bill_pages.households(ledger, year)
    :bill(payer, year) => bill_pages.bill(ledger, payer, year)
    :category(payer, year, id) => bill_pages.category(ledger, payer, year, id)
    :charge(line) => invoice_pages.charge(ledger, line)
  }

  Visit { place, page: Frozen.of(page) }
}

pub fn App.select(edit self, row: Size) { @visit.selected = row }

fn App.selected_link(self) -> Place? {
  :table(table) = @visit.page.body else return none
  table.rows.get(@visit.selected)?.link
}

pub fn App.can_open(self) -> Bool { @selected_link() is not none }

pub fn App.open(edit self) {
  place = @selected_link() else return
  @trail.push(replace(edit @visit, visit_to(@ledger.value, place)))
}

pub fn App.can_go_back(self) -> Bool { not @trail.is_empty() }

pub fn App.go_back(edit self) {
  if @trail.pop() is some(earlier) { @visit = earlier }
}
