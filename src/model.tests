// Compares whole runs with a slow, plain model, on generated networks of surveys. The model is
// written from SPEC.md and README.md, and calls none of the program's code.
import ./inputs { BookFile }
import ./samples
import ./update

// The numbers are small, so that routes fall on both sides of their limits, and crest points on
// both sides of their design heights.
type Small = Int where -30 <= it <= 30
type Meters = Int where 1 <= it <= 200
type Factor = Int where 0 <= it <= 20

// A sight is named after a mark, or after a point that some survey may have.
data Sight { name: u8, rise: Small, design: Small? }
type Sights = List<Sight> where it.size <= 3

const sight_names: List<Text> = ["A", "B", "C", "P0.1", "P0.2", "P1.1", "P2.1", "S"]

data Step { sights: Sights, rise: Small, meters: Meters, design: Small? }
type Steps = List<Step> where 1 <= it.size <= 5

// `from` and `to` choose among the marks and the points of the surveys before this one.
data Sketch { from: u8, to: u8, factor: Factor, steps: Steps }
type Sketches = List<Sketch> where it.size <= 8

// The mark C comes and goes, so only sights are on it.
data Official { a: Small, b: Small, c: Small? }

// A row as it was measured. `steps` counts those up to the row's own, and `rise` is from the start.
data Spot { name: Text, design: Int?, is_sight: Bool, steps: Int, rise: Int }

// What the last three columns of a row should hold.
data Row { correction: Int?, height: Int?, note: Text }

fn decimal(amount: Int, places: Int) -> Text {
  unit = 10.pow(places)
  "{if amount < 0 { "-" } else { "" }}{amount.abs() / unit}.{(amount.abs() % unit).zero_pad(places)}"
}

fn signed(amount: Int) -> Text { "{if amount > 0 { "+" } else { "" }}{decimal(amount, 1)}" }

fn official_heights(official: Official) -> Map<Text, Int> {
  var heights: Map<Text, Int> = Map.of_pairs([("A", Int(official.a)), ("B", Int(official.b))])
  if official.c is some(height) { heights["C"] = height }
  heights
}

fn marks_file(official: Official) -> Text {
  official_heights(official).map((name, height) => "{name}|{decimal(height, 4)}").join("\n")
}

fn point_names(sketches: [Sketch], number: Int) -> List<Text> {
  var known: List<Text> = ["A", "B"]
  for earlier in 0..number {
    for at in 1..sketches[earlier].steps.size { known.push("P{earlier}.{at}") }
  }

  sketch = sketches[number]
  var names: List<Text> = [known[known.size - 1 - Int(sketch.from) % known.size]]
  for at in 1..sketch.steps.size { names.push("P{number}.{at}") }
  names + [known[Int(sketch.to) % known.size]]
}

fn sight_name(sight: Sight) -> Text { sight_names[Int(sight.name) % sight_names.size] }

fn spots_of(sketches: [Sketch], number: Int) -> List<Spot> {
  names = point_names(sketches, number)
  var spots: List<Spot> = [
    Spot { name: names[0], design: none, is_sight: false, steps: 0, rise: 0 },
  ]
  var rise = 0
  for at, step in sketches[number].steps {
    for sight in step.sights {
      design = sight.design.map(height => Int(height))
      spots.push(Spot {
        name: sight_name(sight),
        design,
        is_sight: true,
        steps: at + 1,
        rise: rise + sight.rise,
      })
    }

    rise += step.rise
    design = step.design.map(height => Int(height))
    spots.push(Spot { name: names[at + 1], design, is_sight: false, steps: at + 1, rise })
  }

  spots
}

// Each setup has another back reading, so that a sight can't get by with the wrong one.
fn back_reading(step_number: Int) -> Int { 15_000 + 100 * step_number }

fn blank_book(sketches: [Sketch], number: Int) -> List<u8> {
  sketch = sketches[number]
  names = point_names(sketches, number)
  var rows: List<Text> = ["{names[0]}|1.5"]
  for at, step in sketch.steps {
    for sight in step.sights {
      design = sight.design.map(height => decimal(height, 4)) else ""
      rows.push("{sight_name(sight)}||IS {decimal(back_reading(at) - sight.rise, 4)}||{design}")
    }

    back = if at + 1 < sketch.steps.size { decimal(back_reading(at + 1), 4) } else { "" }
    design = step.design.map(height => decimal(height, 4)) else ""
    fore = decimal(back_reading(at) - step.rise, 4)
    rows.push("{names[at + 1]}|{back}|{fore}|{step.meters}|{design}||||a | remark")
  }

  samples.route("r{number} tolerance {sketch.factor}", rows).into_bytes()
}

// Tries every whole number in reach, and takes the even one of two that are equally near.
fn nearest(numerator: Int, denominator: Int) -> Int {
  guess = numerator / denominator
  [guess - 1, guess, guess + 1].min_by(n => ((n * denominator - numerator).abs(), n.abs() % 2))
    else panic("there are three")
}

fn note(flag: Str, spot: Spot, height: Int?, official: Official, closure: Str) -> Text {
  low = if spot.design is some(wanted) and height is some(actual) and actual < wanted {
    "LOW by {decimal(wanted - actual, 1)} mm"
  } else {
    ""
  }

  mark = if spot.is_sight {
    official_heights(official).get(spot.name).map(known => Int(known))
  } else {
    none
  }

  check = if (height, mark) is (some(actual), some(known)) {
    "check {signed(actual - known)} mm"
  } else {
    ""
  }

  parts: List<Text> = [flag, low, check, closure]
  parts.filter(part => not part.is_empty()).join("; ")
}

fn model_run(sketches: [Sketch], official: Official, edit tables: List<List<Row>>) {
  var known = official_heights(official)
  for number, sketch in sketches {
    names = point_names(sketches, number)
    steps = sketch.steps
    spots = spots_of(sketches, number)
    (some(start), some(end)) = (known.get(names[0]), known.get(names[steps.size])) else {
      for at, edit row in tables[number] {
        warning = if row.note.contains("OUT OF TOLERANCE") { "OUT OF TOLERANCE and " } else { "" }
        row.note = note("{warning}NOT UPDATED", spots[at], row.height, official, "")
      }

      continue
    }

    length = steps.sum(step => Int(step.meters))
    error = start + steps.sum(step => Int(step.rise)) - end
    var limit = 0
    while (limit + 1).pow(2) * 1000 <= (sketch.factor * 10).pow(2) * length { limit += 1 }
    is_good = error.abs() <= limit

    var previous_total = 0
    for at, spot in spots {
      total = nearest(-error * steps[..spot.steps].sum(step => Int(step.meters)), length)
      height = start + spot.rise + total
      closure = if at == spots.size - 1 {
        "error {signed(error)} mm, limit {decimal(limit, 1)} mm"
      } else {
        ""
      }

      tables[number][at] = Row {
        correction: if at == 0 or spot.is_sight { none } else { total - previous_total },
        height,
        note: note(if is_good { "" } else { "OUT OF TOLERANCE" }, spot, height, official, closure),
      }

      if spot.is_sight { continue }
      previous_total = total
      if is_good and 0 < spot.steps < steps.size { known[spot.name] = height }
    }
  }
}

fn cells(book: [u8]) -> List<List<Text>> {
  book.utf8_lossy().lines().map(line => line.split('|').map(cell => "{cell.trim()}"))
}

fn expected_cells(blank: [u8], rows: [Row]) -> List<List<Text>> {
  var lines = cells(blank)
  for at, row in rows {
    lines[at + 2][5] = row.correction.map(amount => signed(amount)) else ""
    lines[at + 2][6] = row.height.map(amount => decimal(amount, 4)) else ""
    lines[at + 2][7] = row.note
  }

  lines
}

// The report's lines about one route's points.
fn point_lines(spots: [Spot], number: Int, rows: [Row]) -> List<Text> {
  var lines = List<Text>()
  for at, row in rows {
    parts = row.note.split_text("; ")
    start = "{number}:{at + 3}:   {spots[at].name}"
    caution = if parts[0].starts_with("OUT") or parts[0].starts_with("NOT") {
      " ({parts[0]})"
    } else {
      ""
    }

    for part in parts {
      if part.strip_prefix("LOW by ") is some(amount) {
        lines.push("{start} is {amount} below design height{caution}")
      }

      if part.strip_prefix("check ") is some(amount) {
        lines.push("{start} reads {amount} from its official height{caution}")
      }
    }
  }

  lines
}

fn summary(tables: [List<Row>]) -> Text {
  routes = tables.size.with_noun("route", "routes")
  held = tables.count(rows => rows[0].note.contains("NOT"))
  flagged = tables.count(rows => rows[0].note.contains("OUT") and not rows[0].note.contains("NOT"))
  low = tables
    .sum(rows => rows.count(row => row.note.contains("LOW")))
    .with_noun("crest point", "crest points")
  "{routes}, {flagged} out of tolerance, {held} not updated; {low} below design height"
}

// What --list prints. The generated turning points all have names of their own.
fn list_lines(sketches: [Sketch], tables: [List<Row>]) -> List<Text> {
  var lines = List<Text>()
  for number, rows in tables {
    if rows[0].note.starts_with("OUT") or rows[0].note.starts_with("NOT") { continue }
    for at, spot in spots_of(sketches, number) {
      if spot.is_sight or at == 0 or at == rows.size - 1 { continue }
      height = rows[at].height else panic("the route was recalculated")
      lines.push("{spot.name} | {decimal(height, 4)} | {number}:{at + 3}")
    }
  }

  lines
}

test "a series of revisions matches the model" (
  sketches: Sketches,
  first: Official,
  second: Official,
  third: Official,
) {
  var books = List.filled_by(sketches.size, number => blank_book(sketches, number))
  var tables = List.filled_by(sketches.size, number => {
    List.filled(spots_of(sketches, number).size, Row { correction: none, height: none, note: "" })
  })

  for official in [first, second, third] {
    // The books are given in reverse, so each comes before those that it depends on.
    files =
      List.filled_by(books.size, at => BookFile { name: "{at}", contents: books[at] }).reversed()
    plan = update.plan(marks_file(official), files)
    listing = update.list_heights(marks_file(official), files)
    books = plan.new_contents.reversed()

    model_run(sketches, official, edit tables)
    for number, book in books {
      expect cells(book) == expected_cells(blank_book(sketches, number), tables[number])
    }

    has_flags =
      tables.any(rows => rows[0].note.starts_with("OUT") or rows[0].note.starts_with("NOT"))
    expect plan.report.has_flags() == has_flags
    expect listing.has_flags == has_flags
    expect listing.to_lines() == list_lines(sketches, tables)

    report = plan.report.to_lines()
    for number, rows in tables {
      expect report.filter(line => line.starts_with("{number}:") and line.contains(":   "))
        == point_lines(spots_of(sketches, number), number, rows)
    }

    expect report.count(line => line.contains(":   "))
      == tables.sum(rows => rows.sum(row => row.note.count("LOW") + row.note.count("check")))
    expect report.last() == summary(tables)
  }
}

test "it makes no difference if the routes share a book, with remarks and CR LF" (
  sketches: Sketches,
  official: Official,
) {
  marks = marks_file(official)
  books = List.filled_by(sketches.size, number => blank_book(sketches, number))
  files = List.filled_by(books.size, at => BookFile { name: "{at}", contents: books[at] })
  expected = bound_together(update.plan(marks, files).new_contents)

  for contents in [bound_together(books), expected] {
    expect update.plan(marks, [BookFile { name: "all", contents }]).new_contents == [expected]
  }
}

// Gives each sight of this name another rise, or with none, takes it out.
fn with_sights_changed(sketches: [Sketch], name: Str, rise: Small?) -> List<Sketch> {
  var changed = copy sketches
  for edit sketch in changed {
    for edit step in sketch.steps {
      step.sights = step.sights.filter_map(sight => {
        if sight_name(sight) == name { Sight { ..sight, rise: try rise } } else { sight }
      })
    }
  }

  changed
}

// Returns the books' cells after each revision, and whether a route was flagged.
fn revised(sketches: [Sketch], revisions: [Official]) -> List<(List<List<Text>>, Bool)> {
  var books = List.filled_by(sketches.size, number => blank_book(sketches, number))
  var results = List<(List<List<Text>>, Bool)>()
  for official in revisions {
    files = List.filled_by(books.size, at => BookFile { name: "{at}", contents: books[at] })
    plan = update.plan(marks_file(official), files)
    books = plan.new_contents
    results.push((books.flat_map(book => cells(book)), plan.report.has_flags()))
  }

  results
}

fn other_rows(rows: [List<Text>], name: Str) -> List<List<Text>> {
  rows.filter(row => not (row[0] == name and row[2].starts_with("IS")))
}

test "adding, removing or misreading sights changes no other row, in any book" (
  sketches: Sketches,
  revisions: [Official; 3],
  sight: Sight,
) {
  name = sight_name(sight)
  before = revised(sketches, revisions)
  for rise in [none, some(sight.rise)] {
    for at, (rows, has_flags) in revised(with_sights_changed(sketches, name, rise), revisions) {
      expect other_rows(rows, name) == other_rows(before[at].0, name)
      expect has_flags == before[at].1
    }
  }
}

// One book, in which each route comes before those that it depends on.
fn bound_together(books: [List<u8>]) -> List<u8> {
  books.reversed().flat_map(book => book.replace("\n", "\r\n # P|1|2|3|4|5|6|7|struck out\r\n\r\n"))
}
