// Finds where each route's two known heights come from, and which routes have to go first.
import graph
import ./book { Point, Route }
import ./marks { Marks }
import ./text_file { Mistake }
import ./units { Level }

// One of the points of a route, which is given by its position in a list.
pub data PointId { route: Size, point: Size }

// What one end of a route is tied to.
pub type Anchor = mark(Level) | surveyed(PointId)

pub data Survey { route: Route, start: Anchor, end: Anchor }

pub data Mistakes { all: List<Mistake> }

// Returns the routes in an order in which each comes after those that it takes a height from.
pub fn link(official: Marks, routes: [Route]) -> List<Survey> {
  var mistakes = naming_mistakes(official, routes), surveys = List<Survey>()
  index = PointIndex.new(routes)
  for route in routes {
    anchors = [route.start(), route.end()].filter_map(point => {
      find_anchor(point, official, routes, index) catch mistake {
        mistakes.push(mistake)
        return none
      }
    })

    if anchors is [start, end] { surveys.push(Survey { route, start, end }) }
  }

  if not mistakes.is_empty() { fail Mistakes { all: mistakes } }
  in_dependency_order(surveys)
}

fn naming_mistakes(official: Marks, routes: [Route]) -> List<Mistake> {
  var mistakes = List<Mistake>(), first_uses = Map<Text, text_file.Place>()
  for route in routes {
    if first_uses.get(route.name) is some(first) {
      mistakes.push(route.place.mistake("there's already a route {route.name}, at {first}"))
    } else {
      first_uses[route.name] = route.place
    }

    for point in route.points[1..route.legs.size] {
      if official.has(point.name) {
        mistakes.push(
          point.place.mistake(
            "{point.name} is an official mark, so end the route here and start another"
          )
        )
      }
    }
  }

  mistakes
}

// The points that the routes measure, which are all but their ends. The key is a point's name and
// its route's. Each is also listed with no route, so that either way of naming it is one lookup.
type PointIndex { points: Map<(Text, Text?), List<PointId>> }

fn PointIndex.new(routes: [Route]) -> PointIndex {
  var points = Map<(Text, Text?), List<PointId>>()
  for at, route in routes {
    for position in 1..route.legs.size {
      id = PointId { route: at, point: position }
      name = route.points[position].name
      points.get_or_insert((name, none), []).push(id)
      points.get_or_insert((name, route.name), []).push(id)
    }
  }

  PointIndex { points }
}

fn find_anchor(end: Point, official: Marks, routes: [Route], index: PointIndex) -> Anchor {
  if end.source_route is none and official.get(end.name) is some(height) { return :mark(height) }
  found = index.points.get((end.name, end.source_route)) else fail unknown(end)
  if found is [first, second, ..] {
    fail ambiguous(end, routes[first.route], routes[second.route])
  }

  :surveyed(found[0])
}

fn unknown(end: Point) -> Mistake {
  end.place.mistake(
    if end.source_route is some(route) {
      "there's no route {route} with a point {end.name} between its ends"
    } else {
      "{end.name} is neither in {marks.file_name} nor between the ends of any route"
    }
  )
}

fn ambiguous(end: Point, first: Route, second: Route) -> Mistake {
  end.place.mistake(
    if first.name == second.name {
      "the route {first.name} has more than one point {end.name}, so they need different names"
    } else {
      "both {first.name} and {second.name} measure {end.name}; choose one, as in \"{end.name} @ {first.name}\""
    }
  )
}

fn in_dependency_order(take surveys: List<Survey>) -> List<Survey> {
  var edges = List<(Int, Int)>()
  for at, survey in surveys {
    for anchor in [survey.start, survey.end] {
      if anchor is :surveyed(id) { edges.push((at, id.route)) }
    }
  }

  order = match graph.dependency_order(List.filled_by(surveys.size, at => at), edges) {
    :sorted(sorted) => sorted
    :cycle(circle) => fail Mistakes { all: [circular(surveys, circle)] }
  }

  var new_positions = List.filled(surveys.size, 0)
  for position, at in order { new_positions[at] = position }

  order.map(at => Survey {
    route: surveys[at].route,
    start: surveys[at].start.renumbered(new_positions),
    end: surveys[at].end.renumbered(new_positions),
  })
}

fn Anchor.renumbered(self, new_positions: [Int]) -> Anchor {
  match self {
    :mark(_) => self
    :surveyed(id) => :surveyed(PointId { ..id, route: new_positions[id.route] })
  }
}

fn circular(surveys: [Survey], circle: [Int]) -> Mistake {
  first = surveys[circle[0]].route
  names = circle.map(at => surveys[at].route.name).join(" -> ")
  first.place.mistake("the route {first.name} depends on its own heights: {names} -> {first.name}")
}
