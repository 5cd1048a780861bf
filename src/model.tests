// Compares whole runs with a slow, plain model, on generated networks of surveys. The model is
// written from SPEC.md and README.md, and calls none of the program's code.
import ./samples
import ./update { BookFile }

// The numbers are small, so that routes fall on both sides of their limits, and crest points on
// both sides of their design heights.
type Small = Int where -30 <= it <= 30
type Meters = Int where 1 <= it <= 200
type Factor = Int where 0 <= it <= 20

data Step { rise: Small, meters: Meters, design: Small? }
type Steps = List<Step> where 1 <= it.size <= 5

// `from` and `to` choose among the marks and the points of the surveys before this one.
data Sketch { from: u8, to: u8, factor: Factor, steps: Steps }
type Sketches = List<Sketch> where it.size <= 8

data Official { a: Small, b: Small }

// What the last three columns of a row should hold.
data Row { correction: Int?, height: Int?, note: Text }

fn decimal(amount: Int, places: Int) -> Text {
  unit = 10.pow(places)
  "{if amount < 0 { "-" } else { "" }}{amount.abs() / unit}.{(amount.abs() % unit).zero_pad(places)}"
}

fn signed(amount: Int) -> Text { "{if amount > 0 { "+" } else { "" }}{decimal(amount, 1)}" }

fn point_names(sketches: [Sketch], number: Int) -> List<Text> {
  var known: List<Text> = ["A", "B"]
  for earlier in 0..number {
    for at in 1..sketches[earlier].steps.size { known.push("P{earlier}.{at}") }
  }

  sketch = sketches[number]
  var names: List<Text> = [known[known.size - 1 - Int(sketch.from) % known.size]]
  for at in 1..sketch.steps.size { names.push("P{number}.{at}") }
  names + [known[Int(sketch.to) % known.size]]
}

fn blank_book(sketches: [Sketch], number: Int) -> List<u8> {
  sketch = sketches[number]
  names = point_names(sketches, number)
  var rows: List<Text> = ["{names[0]}|1.5"]
  for at, step in sketch.steps {
    back = if at + 1 < sketch.steps.size { "1.5" } else { "" }
    design = step.design.map(height => decimal(height, 4)) else ""
    fore = decimal(15_000 - step.rise, 4)
    rows.push("{names[at + 1]}|{back}|{fore}|{step.meters}|{design}||||a | remark")
  }

  samples.route("r{number} tolerance {sketch.factor}", rows).into_bytes()
}

// Tries every whole number in reach, and takes the even one of two that are equally near.
fn nearest(numerator: Int, denominator: Int) -> Int {
  guess = numerator / denominator
  [guess - 1, guess, guess + 1].min_by(n => ((n * denominator - numerator).abs(), n.abs() % 2))
    else panic("there are three")
}

fn note(flag: Str, design: Int?, height: Int?, closure: Str) -> Text {
  low = if design is some(wanted) and height is some(actual) and actual < wanted {
    "LOW by {decimal(wanted - actual, 1)} mm"
  } else {
    ""
  }

  parts: List<Text> = [flag, low, closure]
  parts.filter(part => not part.is_empty()).join("; ")
}

fn model_run(sketches: [Sketch], official: Official, edit tables: List<List<Row>>) {
  var known: Map<Text, Int> = Map.of_pairs([("A", Int(official.a)), ("B", Int(official.b))])
  for number, sketch in sketches {
    names = point_names(sketches, number)
    steps = sketch.steps
    designs = List.filled_by(names.size, at => if at == 0 {
      none
    } else {
      steps[at - 1].design.map(d => Int(d))
    })

    (some(start), some(end)) = (known.get(names[0]), known.get(names[steps.size])) else {
      for at, edit row in tables[number] {
        warning = if row.note.contains("OUT OF TOLERANCE") { "OUT OF TOLERANCE and " } else { "" }
        row.note = note("{warning}NOT UPDATED", designs[at], row.height, "")
      }

      continue
    }

    length = steps.sum(step => Int(step.meters))
    error = start + steps.sum(step => Int(step.rise)) - end
    var limit = 0
    while (limit + 1).pow(2) * 1000 <= (sketch.factor * 10).pow(2) * length { limit += 1 }
    is_good = error.abs() <= limit

    var previous_total = 0
    for at, name in names {
      total = nearest(-error * steps[..at].sum(step => Int(step.meters)), length)
      height = start + steps[..at].sum(step => Int(step.rise)) + total
      closure = if at == steps.size {
        "error {signed(error)} mm, limit {decimal(limit, 1)} mm"
      } else {
        ""
      }

      tables[number][at] = Row {
        correction: if at == 0 { none } else { total - previous_total },
        height,
        note: note(if is_good { "" } else { "OUT OF TOLERANCE" }, designs[at], height, closure),
      }

      previous_total = total
      if is_good and 0 < at < steps.size { known[name] = height }
    }
  }
}

fn cells(book: [u8]) -> List<List<Text>> {
  book.utf8_lossy().lines().map(line => line.split('|').map(cell => "{cell.trim()}"))
}

fn expected_cells(blank: [u8], rows: [Row]) -> List<List<Text>> {
  var lines = cells(blank)
  for at, row in rows {
    lines[at + 2][5] = row.correction.map(amount => signed(amount)) else ""
    lines[at + 2][6] = row.height.map(amount => decimal(amount, 4)) else ""
    lines[at + 2][7] = row.note
  }

  lines
}

fn low_points(sketches: [Sketch], tables: [List<Row>]) -> List<Text> {
  var lines = List<Text>()
  for number, rows in tables {
    for at, row in rows {
      (flag, some(rest)) = row.note.cut_text("LOW by ") else continue
      name = point_names(sketches, number)[at]
      caution = if flag.is_empty() { "" } else { " ({flag.trim_suffix("; ")})" }
      lines.push("{number}:{at + 3}:   {name} is {rest.cut(';').0} below design height{caution}")
    }
  }

  lines
}

fn summary(tables: [List<Row>]) -> Text {
  routes = tables.size.with_noun("route", "routes")
  held = tables.count(rows => rows[0].note.contains("NOT"))
  flagged = tables.count(rows => rows[0].note.contains("OUT") and not rows[0].note.contains("NOT"))
  low = tables
    .sum(rows => rows.count(row => row.note.contains("LOW")))
    .with_noun("crest point", "crest points")
  "{routes}, {flagged} out of tolerance, {held} not updated; {low} below design height"
}

test "a series of revisions matches the model" (
  sketches: Sketches,
  first: Official,
  second: Official,
  third: Official,
) {
  var books = List.filled_by(sketches.size, number => blank_book(sketches, number))
  var tables = sketches.map(sketch => {
    List.filled(sketch.steps.size + 1, Row { correction: none, height: none, note: "" })
  })

  for official in [first, second, third] {
    // The books are given in reverse, so each comes before those that it depends on.
    files =
      List.filled_by(books.size, at => BookFile { name: "{at}", contents: books[at] }).reversed()
    plan = update.plan("A|{decimal(official.a, 4)}\nB|{decimal(official.b, 4)}", files)
    books = plan.new_contents.reversed()

    model_run(sketches, official, edit tables)
    for number, book in books {
      expect cells(book) == expected_cells(blank_book(sketches, number), tables[number])
    }

    has_flags =
      tables.any(rows => rows[0].note.starts_with("OUT") or rows[0].note.starts_with("NOT"))
    expect plan.report.has_flags() == has_flags

    report = plan.report.to_lines()
    expect report.filter(line => line.contains(":   ")).sorted()
      == low_points(sketches, tables).sorted()
    expect report.last() == summary(tables)
  }
}

test "it makes no difference if the routes share a book, with remarks and CR LF" (
  sketches: Sketches,
  official: Official,
) {
  marks = "A|{decimal(official.a, 4)}\nB|{decimal(official.b, 4)}"
  books = List.filled_by(sketches.size, number => blank_book(sketches, number))
  files = List.filled_by(books.size, at => BookFile { name: "{at}", contents: books[at] })
  expected = bound_together(update.plan(marks, files).new_contents)

  for contents in [bound_together(books), expected] {
    expect update.plan(marks, [BookFile { name: "all", contents }]).new_contents == [expected]
  }
}

// One book, in which each route comes before those that it depends on.
fn bound_together(books: [List<u8>]) -> List<u8> {
  books.reversed().flat_map(book => book.replace("\n", "\r\n # P|1|2|3|4|5|6|7|struck out\r\n\r\n"))
}
