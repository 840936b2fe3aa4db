// Makes up small cooperatives, and writes their files as a clerk might. It uses none of the
// program's types, so that a test can compare the two.
import csv
import random { Rng }
import time
import ./load { Files }
import ./model

// `member` is a position in the list of members.
pub data Tenancy { member: Int, first: Int, last: Int? }

pub data Mark { day: Int, level: Int }

// There's a list of marks for each of `meter_names`, and `groups` has positions in `group_names`.
pub data Flat {
  name: Text,
  area: Int,
  tenancies: List<Tenancy>,
  meters: List<List<Mark>>,
  groups: List<Int> = [],
}

pub data Member { number: Text, name: Text }

pub type Basis = equal | area | meter(Int)

// A row of rules.csv. `percent` is in hundredths.
pub data Clause { basis: Basis, unit: Text = "", percent: Int = 10_000, group: Int? = none }

pub fn Clause.takes_in(self, flat: Flat) -> Bool {
  @group is not some(group) or flat.groups.has(group)
}

pub data Bylaw { clauses: List<Clause>, from_year: Int? = none }

// The bylaws are in order of their years.
pub data Topic { name: Text, bylaws: List<Bylaw> }

fn plain_topic(name: Str, take clause: Clause) -> Topic {
  Topic { name, bylaws: [Bylaw { clauses: [clause] }] }
}

pub fn Topic.share_by(edit self, basis: Basis) { @bylaws = [Bylaw { clauses: [Clause { basis }] }] }

// There are none before the first bylaw.
pub fn Topic.clauses_in(self, year: Int) -> List<Clause> {
  var found = List<Clause>()
  for bylaw in @bylaws {
    if (bylaw.from_year else year) <= year { found = bylaw.clauses }
  }

  found
}

// If it has a `flat`, it's charged to that one alone.
pub data Paper {
  number: Text,
  supplier: Text,
  description: Text,
  topic: Int,
  first: Int,
  last: Int,
  cents: Int,
  flat: Int? = none,
}

pub fn Paper.crosses_new_year(self) -> Bool { date_of(@first).year != date_of(@last).year }

pub data Cooperative {
  flats: List<Flat>,
  members: List<Member>,
  topics: List<Topic>,
  papers: List<Paper>,
}

pub const meter_names: List<Text> = ["water", "district heat"]
pub const group_names: List<Text> = ["lift", "Stair B", "garage, east"]

// Everything happens near these days, so that moves, readings and periods often meet or just miss.
// They're 1 January 2024, 29 February 2024, 1 January 2025 and 1 January 2027.
const busy_days = [19_723, 19_782, 20_089, 20_820]
const reach = 4

// Every meter is read on both of these days, and every invoice is between them.
pub const first_read: Int = busy_days[0] - reach - 1
pub const last_read: Int = busy_days[3] + reach

pub fn date_of(day: Int) -> time.Date { time.Date.from_day_number(day) }

fn pick<T: Copy>(edit rng: Rng, items: [T]) -> T {
  rng.choice(items) else panic("there's a choice")
}

fn day_near(edit rng: Rng, day: Int) -> Int { day + rng.between(-reach, reach) }

// Returns up to `count` different days, in order.
fn some_days(edit rng: Rng, count: Int) -> List<Int> {
  var days = List<Int>()
  for _ in 0..rng.between(0, count) {
    busy = pick(edit rng, busy_days)
    days.push_unique(day_near(edit rng, busy))
  }

  days.sorted()
}

// Small numbers make ties and zeros, and the largest are as large as the files allow.
fn some_number(edit rng: Rng, largest: Int) -> Int {
  limit = pick(edit rng, [3, 3, 1000, 1_000_000, largest])
  rng.between(0, limit)
}

fn make_tenancies(edit rng: Rng, member_count: Int) -> List<Tenancy> {
  starts = [first_read - 100] + some_days(edit rng, 7)
  var tenancies = List<Tenancy>()
  for at, first in starts {
    if rng.chance(0.3) { continue }
    last = starts.get(at + 1).map(next => next - 1)
    tenancies.push(Tenancy { member: rng.below(member_count), first, last })
  }

  tenancies
}

fn make_marks(edit rng: Rng, least_per_day: Int) -> List<Mark> {
  var marks: List<Mark> = [Mark { day: first_read, level: some_number(edit rng, 1_000_000_000) }]
  for day in some_days(edit rng, 6).filter(each => each < last_read) + [last_read] {
    latest = marks[marks.size - 1]
    used = least_per_day * (day - latest.day) + some_number(edit rng, 100_000_000_000_000)
    marks.push(Mark { day, level: latest.level + used })
  }

  marks
}

fn make_paper(edit rng: Rng, number: Int, topic_count: Int) -> Paper {
  busy = pick(edit rng, busy_days)
  other = if rng.chance(0.75) { busy } else { pick(edit rng, busy_days) }
  ends = [day_near(edit rng, busy), day_near(edit rng, other)].sorted()
  sign = if rng.chance(0.2) { -1 } else { 1 }

  // Two suppliers may use the same number.
  Paper {
    number: "R-{number / 2}",
    supplier: if number % 2 == 0 { "Heat, Light & Co" } else { "Waterworks" },
    description: pick(edit rng, ["", `12" pipe; fitted`]),
    topic: rng.below(topic_count),
    first: ends[0],
    last: ends[1],
    cents: sign * some_number(edit rng, 99_999_999_999_999),
  }
}

// Whether the meter counts something on every day.
fn rises_daily(marks: [Mark]) -> Bool {
  every at in 1..marks.size {
    marks[at].level - marks[at - 1].level >= marks[at].day - marks[at - 1].day
  }
}

// Some clause always counts something, so that every part can be shared.
fn make_bylaw(edit rng: Rng, flats: [Flat], from_year: Int?) -> Bylaw {
  var cuts: List<Int> = [0, 10_000]
  for _ in 0..rng.between(0, 3) {
    anywhere = rng.between(1, 9999)
    cuts.push_unique(pick(edit rng, [1, 2500, 3000, 5000, 7500, anywhere]))
  }

  cuts.sort()
  groups = flats.flat_map(flat => flat.groups)
  var clauses = List.filled_by(cuts.size - 1, at => Clause {
    basis: pick(edit rng, [Basis.equal, :area, :meter(0), :meter(1)]),
    unit: pick(edit rng, ["", "m³", "kWh"]),
    percent: cuts[at + 1] - cuts[at],
    group: if rng.chance(0.6) { rng.choice(groups) } else { none },
  })

  is_sure = clauses.any(
    clause => clause.basis is not :meter(at)
      or flats.any(flat => clause.takes_in(flat) and rises_daily(flat.meters[at]))
  )
  if not is_sure { clauses[clauses.size - 1].group = none }
  Bylaw { clauses, from_year }
}

// The meter counts nothing until the end of that day.
fn stand_still(edit marks: List<Mark>, day: Int) {
  level = marks[0].level
  marks.retain(mark => mark.day == first_read or mark.day > day)
  marks.insert(1, Mark { day, level })
}

fn Cooperative.add_bylaws(edit self, edit rng: Rng) {
  new_years_eve = pick(edit rng, [busy_days[0], busy_days[2], busy_days[3]]) - 1
  for edit flat in @flats {
    if not rises_daily(flat.meters[0]) { stand_still(edit flat.meters[0], new_years_eve) }
  }

  for edit flat in @flats { flat.groups = rng.sample([0, 1, 2], rng.between(0, 2)) }
  for edit topic in @topics {
    if rng.chance(0.8) {
      from_year = if rng.chance(0.5) { some(2023) } else { none }
      topic.bylaws = [make_bylaw(edit rng, @flats, from_year)]
    }

    for year in 2024..=2027 {
      if rng.chance(0.3) { topic.bylaws.push(make_bylaw(edit rng, @flats, year)) }
    }
  }
}

// Adds some papers for one flat each, anywhere among the others.
fn Cooperative.add_charges(edit self, edit rng: Rng) {
  for _ in 0..rng.between(1, 4) {
    paper = make_paper(edit rng, @papers.size, @topics.size)
    at = rng.between(0, @papers.size)
    @papers.insert(at, Paper { ..paper, flat: rng.below(@flats.size) })
  }
}

// Its records are complete and agree with each other, so the program has to accept them. Without
// bylaws, each topic has one clause, for all flats and years.
pub fn cooperative(seed: u64, has_bylaws: Bool = false, has_charges: Bool = false) -> Cooperative {
  var rng = random.new(seed)
  members = List.filled_by(rng.between(1, 5), at => Member {
    number: "{90 + 7 * at}",
    name: pick(edit rng, ["Müller", "Levi", "Okafor, A."]),
  })

  // One of them uses something every day, so that there's always something to share by.
  names = rng.sample(["1A", "1B", "2A", "10", "Rear 1", "Attic"], rng.between(1, 5))
  thirsty = rng.below(names.size)
  flats = List.filled_by(names.size, at => Flat {
    name: names[at],
    area: 1 + some_number(edit rng, 9_999_999_998),
    tenancies: make_tenancies(edit rng, members.size),
    meters: meter_names.map(_ => make_marks(edit rng, if at == thirsty { 1 } else { 0 })),
  })

  kinds = [
    plain_topic("Internet", Clause { basis: :equal }),
    plain_topic("Cleaning", Clause { basis: :area }),
    plain_topic("Roof fund", Clause { basis: :area }),
    plain_topic("Water", Clause { basis: :meter(0), unit: "m³" }),
    plain_topic("Heating", Clause { basis: :meter(1) }),
  ]
  topics = rng.sample(kinds, rng.between(1, kinds.size))
  papers = List.filled_by(rng.between(1, 8), number => make_paper(edit rng, number, topics.size))
  var made = Cooperative { flats, members, topics, papers }
  if has_bylaws { made.add_bylaws(edit rng) }
  if has_charges { made.add_charges(edit rng) }
  made.read_at_handovers(seed)
  made
}

// The test that calls this runs four times: with and without bylaws, and with and without charges.
pub fn of_each_kind(seed: u64) -> Cooperative {
  cooperative(seed, has_bylaws: each(false, true), has_charges: each(false, true))
}

// A reading that's needed and isn't there.
pub data Gap { flat: Int, meter: Int, day: Int }

fn Flat.member_on(self, day: Int) -> Int? {
  @tenancies.first_where(each => each.first <= day <= (each.last else day))?.member
}

// Goes a day at a time between the marks on either side of the days that a meter divides or shares.
pub fn Cooperative.gaps(self) -> List<Gap> {
  var gaps = List<Gap>()
  for (clause, first, last) in @papers.flat_map(paper => model.days_by_clause(self, paper)) {
    :meter(meter) = clause.basis else continue
    for at, flat in @flats {
      if not clause.takes_in(flat) { continue }
      days = flat.meters[meter].map(mark => mark.day)
      before = days.filter(day => day < first).max() else continue
      after = days.filter(day => day >= last).min() else continue
      for day in before..=after {
        if flat.member_on(day) != flat.member_on(day + 1) and not days.has(day) {
          gaps.push_unique(Gap { flat: at, meter, day })
        }
      }
    }
  }

  gaps
}

// Adds just the marks that are needed. A meter that rose every day still does.
pub fn Cooperative.read_at_handovers(edit self, seed: u64) {
  var rng = random.new(seed)
  for gap in @gaps() {
    edit marks = @flats[gap.flat].meters[gap.meter]
    at = marks.count(mark => mark.day < gap.day)
    before = copy marks[at - 1]
    after = copy marks[at]
    per_day = if after.level - before.level >= after.day - before.day { 1 } else { 0 }
    level = rng.between(
      before.level + per_day * (gap.day - before.day),
      after.level - per_day * (after.day - gap.day),
    )
    marks.insert(at, Mark { day: gap.day, level })
  }

  // A new mark can shift use into days that had none, whose handovers then need marks too.
  if not @gaps().is_empty() { @read_at_handovers(seed) }
}

// What rules.csv has. Every meter and group needs a row, so after the topics come some that have no
// invoices.
pub fn Cooperative.listed_topics(self) -> List<Topic> {
  clauses = @topics.flat_map(topic => topic.bylaws).flat_map(bylaw => bylaw.clauses)
  var topics = @topics
  for at in 0..meter_names.size {
    if clauses.all(clause => clause.basis != :meter(at)) {
      topics.push(plain_topic("Spare {at}", Clause { basis: :meter(at) }))
    }
  }

  for at, name in group_names {
    if @flats.any(flat => flat.groups.has(at)) and clauses.all(clause => clause.group != at) {
      topics.push(plain_topic("Spare {name}", Clause { basis: :equal, group: at }))
    }
  }

  topics
}

// One of the ways in which a file can be written.
type Scribe { rng: Rng, separator: csv.Separator }

// Writes a name that refers to another file, where capitals don't matter.
fn Scribe.name(edit self, name: Str) -> Text {
  pick(edit @rng, [Text(name), name.upper_ascii(), name.lower_ascii()])
}

fn Scribe.number(edit self, units: Int, places: Int) -> Text {
  scale = 10.pow(places)
  whole = "{if units < 0 { "-" } else { "" }}{units.abs() / scale}"
  var fraction = (units.abs() % scale).zero_pad(places)
  while fraction.ends_with("0") and @rng.chance(0.7) { _ = fraction.pop() }
  if fraction.is_empty() { return whole }
  "{whole}{if @separator == ';' { "," } else { "." }}{fraction}"
}

// Puts the columns in any order, adds one of the clerk's own, and scatters spaces and blank rows.
fn Scribe.file(edit self, titles: [Text], rows: [List<Text>]) -> Text {
  var order = List.filled_by(titles.size + 1, at => at)
  @rng.shuffle(edit order)
  before_own = order.get((order.find(titles.size) else panic("it's there")) - 1)
  var writer = csv.Writer.for_programs(@separator, pick(edit @rng, [csv.LineEnding.crlf, :lf]))
  writer.write_row(order.map(at => @name(titles.get(at) else "# remarks")))
  for row in rows {
    if @rng.chance(0.1) { writer.write_row(order.map(_ => Text())) }

    // Just a number would look like the rest of an amount that a comma has cut short.
    is_open = @separator == ','
      and before_own is some(at)
      and titles[at] == "amount"
      and not row[at].has('.')
    remark = if is_open { "7 days" } else { "7" }
    writer.write_row(order.map(at => {
      cell = if at < titles.size { row[at][..] } else { remark }
      if @rng.chance(0.1) { " {cell.replace(" ", "  ")} " } else { Text(cell) }
    }))
  }

  writer.take_text()
}

fn Scribe.clause(edit self, topic: Str, bylaw: Bylaw, clause: Clause) -> List<Text> {
  word = if clause.basis is :meter(at) { meter_names[at][..] } else { clause.basis.name }
  [
    topic,
    @name(word),
    clause.unit,
    if clause.percent == 10_000 and @rng.chance(0.7) { "" } else { @number(clause.percent, 2) },
    if clause.group is some(at) { @name(group_names[at]) } else { "" },
    bylaw.from_year.map(year => "{year}") else "",
  ]
}

// Each topic's very first row is in order. The others go anywhere after the row before them in
// their own bylaw.
fn Scribe.rules(edit self, topics: [Topic]) -> List<List<Text>> {
  var rows = topics.map(each => @clause(each.name, each.bylaws[0], each.bylaws[0].clauses[0]))
  for topic in topics {
    for which, bylaw in topic.bylaws {
      var next = 0, clauses = bylaw.clauses
      if which == 0 {
        next = 1 + (rows.find_where(row => row[0] == topic.name) else panic("it's there"))
        _ = clauses.remove(0)
      }

      for clause in clauses {
        at = @rng.between(next, rows.size)
        name = @name(topic.name)
        rows.insert(at, @clause(name, bylaw, clause))
        next = at + 1
      }
    }
  }

  rows
}

// Leaves out the columns from `first` on, if they're all blank.
fn without_unused(titles: [Text], rows: [List<Text>], first: Int) -> [Text] {
  is_unused = rows.all(row => row[first..].all(cell => cell.is_empty()))
  if is_unused { titles[..first] } else { titles }
}

// The moves and the readings come in any order.
pub fn Cooperative.files(self, seed: u64) -> Files {
  var scribe = Scribe { rng: random.new(seed), separator: if seed % 2 == 0 { ',' } else { ';' } }
  var apartments = List<List<Text>>(), moves = List<List<Text>>(), readings = List<List<Text>>()
  for flat in @flats {
    groups = flat.groups.map(at => group_names[at]).join(pick(edit scribe.rng, ["+", " + "]))
    apartments.push([flat.name, scribe.number(flat.area, 2), groups])
    for tenancy in flat.tenancies {
      member = @members[tenancy.member]
      moved_out = tenancy.last.map(last => "{date_of(last)}") else ""
      moves.push([
        member.number,
        member.name,
        scribe.name(flat.name),
        "{date_of(tenancy.first)}",
        moved_out,
      ])
    }

    for at, marks in flat.meters {
      for mark in marks {
        readings.push([
          scribe.name(flat.name),
          scribe.name(meter_names[at]),
          "{date_of(mark.day)}",
          scribe.number(mark.level, 3),
        ])
      }
    }
  }

  scribe.rng.shuffle(edit moves)
  scribe.rng.shuffle(edit readings)
  rule_titles: List<Text> = ["category", "shared_by", "unit", "percent", "among", "from_year"]
  rules = scribe.rules(@listed_topics())
  var invoices = List<List<Text>>()
  for paper in @papers {
    invoices.push([
      paper.number,
      paper.supplier,
      scribe.name(@topics[paper.topic].name),
      "{date_of(paper.first)}",
      "{date_of(paper.last)}",
      scribe.number(paper.cents, 2),
      paper.description,
      if paper.flat is some(at) { scribe.name(@flats[at].name) } else { "" },
    ])
  }

  Files {
    apartments: scribe.file(
      without_unused(["apartment", "area", "groups"], apartments, 2),
      apartments,
    ),
    moves: scribe.file(["member", "name", "apartment", "moved_in", "moved_out"], moves),
    readings: scribe.file(["apartment", "meter", "date", "reading"], readings),
    rules: scribe.file(without_unused(rule_titles, rules, 3), rules),
    invoices: scribe.file(
      without_unused(
        ["invoice", "supplier", "category", "from", "to", "amount", "description", "apartment"],
        invoices,
        7,
      ),
      invoices,
    ),
  }
}
