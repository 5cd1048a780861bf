// Reads the marks and the books together, and finds the names that clash in them.
//
// No two routes may share a name. While some file can't be read, each book is judged by itself, so
// only a repeat within a book counts. Once they all can, every repeat in the folder does.
import ./book { Route }
import ./marks { Marks }
import ./outline
import ./text_file { Line, Mistake, Mistakes, Place }

pub data BookFile { name: Text, contents: [u8] }

// The routes of all the books are in one list, and each book's lie between two of the bounds.
pub data Files { official: Marks, routes: List<Route>, bounds: List<Size> }

pub fn Files.routes_of(self, book_number: Size) -> [Route] {
  @routes[@bounds[book_number]..@bounds[book_number + 1]]
}

spec fn has_books(routes: [Route], bounds: [Size], books: [BookFile]) -> Bool {
  bounds.size == books.size + 1
    and bounds[books.size] == routes.size
    and (every at, file in books {
      bounds[at] <= bounds[at + 1] <= routes.size
        and book.are_read_from(routes[bounds[at]..bounds[at + 1]], file.name, file.contents)
    })
    and every position in 0..routes.size {
      any at in 0..books.size { bounds[at] <= position < bounds[at + 1] }
    }
}

// Fails with the first mistake of each file that has one.
pub fn parse(marks_file: [u8], books: [BookFile]) -> Files {
  claim if succeeds { marks.are_read_from(result.official, marks_file) }
  claim if succeeds { has_books(result.routes, result.bounds, books) }

  var mistakes = List<Mistake>(), official: Marks = Map()
  { official = marks.parse(marks_file) } catch mistake { mistakes.push(mistake) }
  var routes = List<Route>(), bounds: List<Size> = [0]
  for at, file in books {
    invariant if mistakes.is_empty() {
      marks.are_read_from(official, marks_file) and has_books(routes, bounds, books[..at])
    }

    routes.append(parse_book(file)) catch mistake { mistakes.push(mistake) }
    bounds.push(routes.size)
  }

  files = Files { official, routes, bounds }
  if mistakes.is_empty() { return files }

  // In a book that could be read, the only mistake that it may show by itself is a repeat.
  for at in 0..books.size {
    if first_repeat(names_of(files.routes_of(at))) is some(repeat) { mistakes.push(repeat) }
  }

  fail Mistakes { all: mistakes }
}

// A repeated name takes the place of the reader's mistake if it's on an earlier line.
fn parse_book(file: BookFile) -> List<Route> {
  book.parse(file.name, file.contents) catch mistake {
    var above = text_file.lines_to_judge(file.name, file.contents)
    above.retain(line => line.place.line < mistake.place.line)
    fail first_repeat(names_in(above)) else mistake
  }
}

pub spec fn have_own_names(routes: [Route]) -> Bool {
  every later in 0..routes.size {
    every earlier in 0..later { routes[earlier].name != routes[later].name }
  }
}

// Returns each route that has an earlier one's name, and each turning point that has a mark's.
pub fn naming_mistakes(official: Marks, routes: [Route]) -> List<Mistake> {
  claim if result.is_empty() { have_own_names(routes) }

  repeats = find_repeats(names_of(routes))
  var mistakes = List<Mistake>()
  for at, route in routes {
    invariant if mistakes.is_empty() {
      every repeated, _ in repeats { repeated >= at }
    }

    if repeats.get(at) is some(repeat) { mistakes.push(repeat) }
    for position, point in route.points {
      if route.has_turning_point_at(position) and official.has(point.name) {
        mistakes.push(
          point.place.mistake(
            "{point.name} is an official mark, so end the route here and start another"
          )
        )
      }
    }
  }

  mistakes
}

// A route's name, and the place of the title that gives it.
data RouteName { text: Str, place: read Place }

fn names_of(routes: [Route]) -> List<RouteName> {
  routes.map(route => RouteName { text: route.name, place: route.place })
}

fn names_in(correct_lines: [Line]) -> List<RouteName> {
  var names = List<RouteName>()
  for line in correct_lines {
    title = outline.title_in(line) else continue
    text = title.name.utf8() else panic("a correct title is UTF-8")
    names.push(RouteName { text, place: line.place })
  }

  names
}

// Returns a mistake for each name that has come before, by its position and in order.
fn find_repeats(names: [RouteName]) -> Map<Size, Mistake> {
  claim if result.is_empty() {
    every later, name in names {
      every earlier in 0..later { names[earlier].text != name.text }
    }
  }

  claim every at, _ in result { at < names.size }

  var repeats = Map<Size, Mistake>(), first_uses = Map<Str, Size>()
  for at, name in names {
    if first_uses.get(name.text) is some(first) {
      repeats[at] =
        name.place.mistake("there's already a route {name.text}, at {names[first].place}")
    } else {
      first_uses[name.text] = at
    }
  }

  repeats
}

fn first_repeat(names: [RouteName]) -> Mistake? { find_repeats(names).values().first() }
