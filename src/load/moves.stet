// Reads moves.csv, and puts each stay in its apartment.
part of load

data Move { line: Int, apartment: Size, stay: Stay }

fn read_moves(
  text: Str,
  apartment_ids: Ids,
  edit problems: List<Problem>,
) -> (List<Household>, List<Move>) {
  var households = List<Household>(), ids = Ids(), moves = List<Move>()
  _ = each_row(
    "moves.csv",
    text,
    Columns { needed: ["member", "name", "apartment", "moved_in", "moved_out"] },
    edit problems,
    row => {
      household = find_or_add_household(edit households, edit ids, row)
      apartment = look_up(apartment_ids, row, "apartment", "apartments.csv")
      moved_in = row.day("moved_in")
      moved_out = if row.optional_text("moved_out").is_empty() {
        none
      } else {
        some(row.day("moved_out"))
      }

      if moved_out is some(last) and last < moved_in {
        fail row.problem("moved_out is before moved_in")
      }

      moves.push(Move { line: row.line, apartment, stay: Stay { household, moved_in, moved_out } })
    },
  )

  (households, moves)
}

fn find_or_add_household(edit households: List<Household>, edit ids: Ids, row: Row) -> Size {
  member = row.text("member")
  name = row.text("name")
  id = ids.get_or_insert(name_key(member), households.size)
  if id == households.size { households.push(Household { member, name }) }
  if name_key(households[id].name) != name_key(name) {
    fail row.problem("member {member} is named {households[id].name} in an earlier row")
  }

  id
}

// Returns who lived in each of the apartments.
fn place_moves(
  moves: [Move],
  apartments: [Apartment],
  households: [Household],
  edit problems: List<Problem>,
) -> List<Occupancy> {
  claim result.size == apartments.size and problems.size >= (old problems).size

  // Unless a problem is listed, each move is a stay in its own apartment, and there's no other.
  claim if problems.size == (old problems).size {
    every at, occupancy in result {
      every stay: Stay {
        occupancy.stays.has(stay) == moves.any(move => move.apartment == at and move.stay == stay)
      }
    }
  }

  var occupancies = List.filled(apartments.size, Occupancy.new())
  in_order = moves.sorted_by(each => each.stay.moved_in)
  for done, move in in_order {
    invariant if problems.size == (old problems).size {
      every at, occupancy in occupancies {
        every stay: Stay {
          occupancy.stays.has(stay)
            == in_order[..done].any(each => each.apartment == at and each.stay == stay)
        }
      }
    }

    occupancies[move.apartment].add(move.stay) catch overlap {
      other = households[overlap.earlier.household].name
      apartment = apartments[move.apartment].name
      message = "{other} still has apartment {apartment} on {date(move.stay.moved_in)}"
      problems.push(Problem { file: "moves.csv", line: move.line, message })
    }
  }

  occupancies
}
