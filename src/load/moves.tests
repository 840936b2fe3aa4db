import ../fixture { adding }
import ../generated { Tenancy }

test "bad moves are refused" {
  moves = """
    105,Park,1B,2026-03-31,2026-04-30
    106,Diaz,9Z,2026-01-01,
    107,Roux,1B,2026-05-02,2026-05-01
    101,Miller,1B,2026-05-10,2026-05-11
    108,Sato,2A,2030-01-01,
    """
  expect problems_in(adding(fixture.files(), moves: moves)) == [
    "moves.csv, line 6: Okafor still has apartment 1B on 2026-03-31",
    "moves.csv, line 7: apartment 9Z isn't in apartments.csv",
    "moves.csv, line 8: moved_out is before moved_in",
    "moves.csv, line 9: member 101 is named Müller in an earlier row",
    "moves.csv, line 10: Levi still has apartment 2A on 2030-01-01",
  ]
}

test "households with the same name are told apart by their member numbers" {
  files = adding(
    fixture.files(),
    moves: "105,Levi,1A,2010-01-01,2010-12-31\n104,LEVI,1a,2011-01-01,2011-12-31",
  )
  expect load(files).households.size == 5
}

test "one more stay is refused just if it shares a day with another" (
  seed: u64,
  start: u8,
  end: u8,
  is_open: Bool,
) {
  var made = generated.cooperative(seed)
  stays = copy made.flats[0].tenancies
  edges = [generated.first_read] + stays.flat_map(each => [each.first, each.last else each.first])
  days = [near(edges, start), near(edges, end)].sorted()
  last = if is_open { none } else { some(days[1]) }
  made.flats[0].tenancies.push(Tenancy { member: 0, first: days[0], last })
  forever = Int.max_value()
  clashes =
    stays.any(each => max(each.first, days[0]) <= min(each.last else forever, last else forever))
  made.read_at_handovers(seed)
  expect files_at_fault(made.files(seed)).join(" ") == if clashes { "moves.csv" } else { "" }
}
