// Builds the program's own records, for the tests that need some.
import ./books { Books }
import ./calendar { Day }
import ./meter { Meter, Reading }
import ./occupancy { Payer }
import ./sharing { Apartment }

pub fn meter_of(readings: [(Day, Size)]) -> Meter {
  var meter = Meter.new()
  for (day, level) in readings { meter.add(Reading { day, level }) }
  meter
}

// An apartment with one meter.
pub fn metered(readings: [(Day, Size)], meter_name: Str = "water") -> Apartment {
  Apartment { name: "", area: 1, meters: Map.of_pairs([(Text(meter_name), meter_of(readings))]) }
}

// The households in their order, and then the cooperative.
pub fn all_payers(books: Books) -> List<Payer> {
  List.filled_by(books.households.size, at => Payer.household(at)) + [Payer.cooperative]
}
