// A building that's small enough to check by hand. Apartment 1B is empty in April and May of 2026.
import ./load { Files }

pub fn files() -> Files {
  Files {
    apartments: """
      apartment,area
      1A,50
      1B,70
      2A,80

      """,
    moves: """
      member,name,apartment,moved_in,moved_out
      104,Levi,2A,2021-01-01,
      101,Müller,1A,2020-05-01,
      103,Chen,1B,2026-06-01,
      102,Okafor,1B,2019-02-01,2026-03-31

      """,
    readings: """
      apartment,meter,date,reading
      1A,water,2026-12-31,130
      1A,water,2025-12-31,100
      1B,water,2025-12-31,200
      1B,water,2026-03-31,210
      1B,water,2026-12-31,237.5
      2A,water,2025-12-31,0
      2A,water,2026-12-31,32.5

      """,
    rules: """
      category,shared_by,unit
      Heating,area,
      Water,water,m³
      Internet,equal,

      """,
    invoices: """
      invoice,supplier,category,from,to,amount,description
      H-25,City Heat,Heating,2025-01-01,2025-12-31,4000.00,
      N-25,Fibernet,Internet,2025-01-01,2025-12-31,300.00,
      H-26,City Heat,Heating,2026-01-01,2026-12-31,5000.00,District heating
      H-26c,City Heat,Heating,2026-01-01,2026-01-31,-100.00,Credit for an outage
      W-26,Waterworks,Water,2026-01-01,2026-12-31,500.00,
      N-26,Fibernet,Internet,2026-01-01,2026-12-31,100.00,

      """,
  }
}
