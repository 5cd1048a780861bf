// Works out a whole run from the files' contents, without touching the files.
import ./book { Route }
import ./cascade
import ./entries
import ./marks { Marks }
import ./network { Mistakes }
import ./report { Report }
import ./rewrite
import ./text_file { Mistake }

pub data BookFile { name: Text, contents: [u8] }

pub data Plan {
  new_contents: List<List<u8>>,  // one for each book, in the order that they were given
  report: Report,
}

pub fn plan(marks_file: [u8], books: [BookFile]) -> Plan {
  (official, routes) = parse_files(marks_file, books)
  surveys = network.link(official, routes)
  outcomes = cascade.recalculate(surveys)

  var report = Report.new(), replacements = Map<Text, rewrite.Replacements>()
  for at, survey in surveys {
    route = survey.route
    rows = List.filled_by(route.points.size, point => entries.entry_for(route, outcomes[at], point))
    report.add(surveys, outcomes, at, rows)
    rewrite.add_route(edit replacements.get_or_insert(route.place.file, Map()), route, rows)
  }

  new_contents = books.map(file => match replacements.get(file.name) {
    some(cells) => rewrite.apply(file.contents, cells)
    none => copy file.contents
  })

  Plan { new_contents, report }
}

// Fails with the first mistake of each file that has one.
fn parse_files(marks_file: [u8], books: [BookFile]) -> (Marks, List<Route>) {
  var mistakes = List<Mistake>(), official: Marks = Map(), routes = List<Route>()
  { official = marks.parse(marks_file) } catch mistake { mistakes.push(mistake) }
  for file in books {
    routes.append(book.parse(file.name, file.contents)) catch mistake { mistakes.push(mistake) }
  }

  if not mistakes.is_empty() { fail Mistakes { all: mistakes } }
  (official, routes)
}
