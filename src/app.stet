// Where the clerk is, and where she can go from there. This module doesn't draw or read keys.
import ./bill_pages
import ./ledger { Ledger }
import ./page { Page }

// The state is copied for every key, so its large parts are frozen.
pub type App { pub readonly page: Frozen<Page>, pub selected: Size = 0 }

// Starts at the households of the latest year.
pub fn App.new(take ledger: Ledger) -> App {
  year = ledger.years.last() else panic("books without an invoice aren't loaded")
  App { page: Frozen.of(bill_pages.households(ledger, year)) }
}
