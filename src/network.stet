// Finds where each route's two known heights come from, and which routes have to go first.
import graph
import ./book { Point, Route }
import ./inputs { have_own_names }
import ./marks { Marks }
import ./text_file { Mistake, Mistakes, Place }
import ./units { Level }

// One of the turning points of a route, which is given by its position in a list. The point goes
// by the legs before it, so sights make no difference to it.
pub data PointId { route: Size, legs_before: Size }

// What one end of a route is tied to.
pub type Anchor = mark(Level) | surveyed(PointId)

pub data Survey { route: Route, start: Anchor, end: Anchor }

// How an end of a route refers to a point: as "NAME", or as "NAME @ ROUTE".
data Reference { name: Str, route: Str? }

fn references_to(point: Point, route: Route) -> [Reference; 2] {
  [Reference { name: point.name, route: none }, Reference { name: point.name, route: route.name }]
}

// Whether an end of a route means this official mark, or this point of this route.
spec fn names_mark(end: Point, official: Marks) -> Bool {
  end.source_route is none and official.has(end.name)
}

spec fn names_point(end: Point, route: Route, position: Int) -> Bool {
  answers_to(route, position, Reference { name: end.name, route: end.source_route })
}

spec fn answers_to(route: Route, position: Int, key: Reference) -> Bool {
  0 < position < route.points.size - 1
    and route.points[position].sight is none
    and route.points[position].name == key.name
    and (key.route is none or key.route == route.name)
}

spec fn is_known_as(route: Route, legs_before: Int, key: Reference) -> Bool {
  any position, point in route.points {
    answers_to(route, position, key) and point.legs_before == legs_before
  }
}

// The anchor is the mark that the row names, or else the one point of all the routes that it names.
// That's never a sight.
pub spec fn is_anchor_of(anchor: Anchor, end: Point, official: Marks, routes: [Route]) -> Bool {
  match anchor {
    :mark(height) => names_mark(end, official) and official.get(end.name) == height
    :surveyed(id) => not names_mark(end, official)
      and id.route < routes.size
      and is_known_as(routes[id.route], id.legs_before, Reference {
        name: end.name,
        route: end.source_route,
      })
      and every at, route in routes {
        every position, point in route.points {
          if names_point(end, route, position) {
            at == id.route and point.legs_before == id.legs_before
          }
        }
      }
  }
}

pub spec fn is_tied(survey: Survey, official: Marks, routes: [Route]) -> Bool {
  is_anchor_of(survey.start, survey.route.points[0], official, routes)
    and is_anchor_of(
      survey.end,
      survey.route.points[survey.route.points.size - 1],
      official,
      routes,
    )
}

pub spec fn routes_of(surveys: [Survey]) -> [Route] { surveys.map(survey => survey.route) }

// Each of the routes is in one survey, and nothing else is.
pub spec fn are_surveys_of(surveys: [Survey], routes: [Route]) -> Bool {
  surveys.size == routes.size
    and have_own_names(routes_of(surveys))
    and (every route in routes {
      any survey in surveys { survey.route == route }
    })
    and every survey in surveys { routes.has(survey.route) }
}

pub spec fn are_tied(surveys: [Survey], official: Marks) -> Bool {
  every survey in surveys { is_tied(survey, official, routes_of(surveys)) }
}

// Each survey comes after those that it takes a height from.
pub spec fn is_in_order(surveys: [Survey]) -> Bool {
  every at, survey in surveys { is_before(survey.start, at) and is_before(survey.end, at) }
}

spec fn is_before(anchor: Anchor, position: Int) -> Bool {
  match anchor {
    :mark(_) => true
    :surveyed(id) => id.route < position
  }
}

// Ties each route to its two known heights, and puts the routes in order.
pub fn link(official: Marks, routes: [Route]) -> List<Survey> {
  claim if succeeds { are_surveys_of(result, routes) }
  claim if succeeds { are_tied(result, official) }
  claim if succeeds { is_in_order(result) }

  surveys = tie_ends(official, routes)
  prove routes_of(surveys) == routes
  rearrange(surveys, dependency_order(surveys))
}

fn tie_ends(official: Marks, routes: [Route]) -> List<Survey> {
  claim if succeeds { have_own_names(routes) }
  claim if succeeds {
    result.size == routes.size and every at, survey in result {
      survey.route == routes[at] and is_tied(survey, official, routes)
    }
  }

  var mistakes = inputs.naming_mistakes(official, routes), surveys = List<Survey>()
  index = PointIndex.new(routes)
  for at, route in routes {
    invariant if mistakes.is_empty() {
      surveys.size == at and every done, survey in surveys {
        survey.route == routes[done] and is_tied(survey, official, routes)
      }
    }

    start = find_anchor(route.start(), official, routes, index, edit mistakes)
    end = find_anchor(route.end(), official, routes, index, edit mistakes)
    if (start, end) is (some(from), some(to)) {
      surveys.push(Survey { route, start: from, end: to })
    }
  }

  if not mistakes.is_empty() { fail Mistakes { all: mistakes } }
  surveys
}

// What each reference could mean. The sights are only there to explain why an end is refused.
type PointIndex {
  turning_points: Map<Reference, List<PointId>>,
  first_sights: Map<Reference, Place>,
}

spec fn PointIndex.lists(self, key: Reference, route: Int, point: Point) -> Bool {
  @turning_points.get(key) is some(ids)
    and any id in ids { id.route == route and id.legs_before == point.legs_before }
}

// Whatever is listed under a key answers to it.
spec fn PointIndex.is_sound(self, routes: [Route]) -> Bool {
  every key, ids in @turning_points {
    every id in ids {
      id.route < routes.size and is_known_as(routes[id.route], id.legs_before, key)
    }
  }
}

// The route's turning points before `end` are listed both ways.
spec fn PointIndex.covers(self, route: Route, at: Int, end: Int) -> Bool {
  every position in 1..min(end, route.points.size - 1) {
    point = route.points[position]
    if point.sight is none {
      @lists(Reference { name: point.name, route: none }, at, point)
        and @lists(Reference { name: point.name, route: route.name }, at, point)
    }
  }
}

spec fn PointIndex.is_of(self, routes: [Route]) -> Bool {
  @is_sound(routes) and every at, route in routes { @covers(route, at, route.points.size) }
}

fn PointIndex.new(routes: [Route]) -> PointIndex {
  claim result.is_of(routes)

  var index = PointIndex { turning_points: Map(), first_sights: Map() }
  for at, route in routes {
    invariant index.is_sound(routes)
    invariant every done in 0..at { index.covers(routes[done], done, routes[done].points.size) }

    for position in 0..route.points.size {
      invariant index.is_sound(routes) and index.covers(route, at, position)
      invariant every done in 0..at { index.covers(routes[done], done, routes[done].points.size) }

      index.add(route, at, position)
    }
  }

  index
}

// Enters the point at this position of the route, which is number `at` among the routes.
fn PointIndex.add(edit self, route: Route, at: Size, position: Size) {
  from route

  point = route.points[position]
  for reference in references_to(point, route) {
    if route.has_turning_point_at(position) {
      id = PointId { route: at, legs_before: point.legs_before }
      @turning_points.get_or_insert(reference, []).push(id)
    } else if point.sight is not none {
      _ = @first_sights.get_or_insert(reference, point.place)
    }
  }
}

// Adds to the mistakes if there's no such anchor, or more than one.
fn find_anchor(
  end: Point,
  official: Marks,
  routes: [Route],
  index: PointIndex,
  edit mistakes: List<Mistake>,
) -> Anchor? {
  proved require index.is_of(routes)
  claim mistakes.size == old mistakes.size + if result is none { 1 } else { 0 }
  claim if result is some(anchor) { is_anchor_of(anchor, end, official, routes) }

  if end.source_route is none and official.get(end.name) is some(height) { return :mark(height) }
  reference = Reference { name: end.name, route: end.source_route }
  if index.turning_points.get(reference) is some(found) {
    if found.size == 1 { return :surveyed(found[0]) }
    mistakes.push(ambiguous(end, routes[found[0].route], routes[found[1].route]))
  } else if index.first_sights.get(reference) is some(sight) {
    mistakes.push(only_a_sight(end, sight))
  } else {
    mistakes.push(unknown(end))
  }

  none
}

fn unknown(end: Point) -> Mistake {
  end.place.mistake(
    if end.source_route is some(route) {
      "there's no route {route} with a point {end.name} between its ends"
    } else {
      "{end.name} is neither in {marks.file_name} nor between the ends of any route"
    }
  )
}

fn only_a_sight(end: Point, sight: Place) -> Mistake {
  end.place.mistake(
    "{end.name} is an intermediate sight, at {sight}, so no route can start or end on it"
  )
}

fn ambiguous(end: Point, first: Route, second: Route) -> Mistake {
  end.place.mistake(
    if first.name == second.name {
      "the route {first.name} has more than one point {end.name}, so they need different names"
    } else {
      "both {first.name} and {second.name} measure {end.name}; choose one, as in \"{end.name} @ {first.name}\""
    }
  )
}

// The list has each of its own positions, and so has each just once.
spec fn is_shuffle(order: [Int]) -> Bool {
  (every at in order { 0 <= at < order.size }) and every at in 0..order.size { order.has(at) }
}

spec fn is_met_by(anchor: Anchor, order: [Int], count: Int) -> Bool {
  if anchor is :surveyed(id) {
    any position in 0..count { order[position] == id.route }
  } else {
    true
  }
}

// The order lists the surveys' positions, each after those that it takes a height from.
spec fn is_order_of(order: [Int], surveys: [Survey]) -> Bool {
  order.size == surveys.size and is_shuffle(order) and every position, at in order {
    is_met_by(surveys[at].start, order, position) and is_met_by(surveys[at].end, order, position)
  }
}

fn dependency_order(surveys: [Survey]) -> List<Int> {
  claim if succeeds { is_order_of(result, surveys) }

  var edges = List<(Int, Int)>()
  for at, survey in surveys {
    invariant every done in 0..at {
      (if surveys[done].start is :surveyed(id) { edges.has((done, id.route)) })
        and if surveys[done].end is :surveyed(id) { edges.has((done, id.route)) }
    }

    if survey.start is :surveyed(id) { edges.push((at, id.route)) }
    if survey.end is :surveyed(id) { edges.push((at, id.route)) }
  }

  dependencies =
    graph.Graph.from_edges(surveys.size, edges) else panic("no dike has a billion routes")
  order = dependencies.reverse_toposort() catch circle {
    fail Mistakes { all: [circular(surveys, circle.nodes)] }
  }

  order.map(at => Int(at))
}

fn rearrange(surveys: [Survey], order: [Int]) -> List<Survey> {
  proved require is_order_of(order, surveys) and have_own_names(routes_of(surveys))
  claim are_surveys_of(result, routes_of(surveys))
  claim every official: Marks {
    if are_tied(surveys, official) { are_tied(result, official) }
  }

  claim is_in_order(result)

  positions = invert(order)
  var sorted = List<Survey>()
  for position, at in order {
    invariant sorted.size == position
    invariant every done, survey in sorted {
      survey.route == surveys[order[done]].route
        and is_renumbered(surveys[order[done]].start, survey.start, order)
        and is_renumbered(surveys[order[done]].end, survey.end, order)
    }

    invariant is_in_order(sorted)

    Survey { route, start, end } = surveys[at]
    sorted.push(Survey {
      route,
      start: start.renumbered(positions),
      end: end.renumbered(positions),
    })
  }

  sorted
}

spec fn is_renumbered(before: Anchor, after: Anchor, order: [Int]) -> Bool {
  match (before, after) {
    (:surveyed(was), :surveyed(now)) =>
      now.legs_before == was.legs_before and order.get(now.route) == was.route
    else => after == before and after is :mark(_)
  }
}

// Returns the position in `order` of each of its items.
fn invert(order: [Int]) -> List<Int> {
  proved require is_shuffle(order)
  claim result.size == order.size
  claim every at, position in result { 0 <= position < order.size and order[position] == at }
  claim every position, at in order { result[at] == position }

  var positions = List.filled(order.size, 0)
  for position, at in order {
    invariant every done in 0..position {
      0 <= positions[order[done]] < order.size and order[positions[order[done]]] == order[done]
    }

    positions[at] = position
  }

  proof pigeonhole_in_range(positions, position => position, 0, order.size)
  positions
}

fn Anchor.renumbered(self, new_positions: [Int]) -> Anchor {
  match self {
    :mark(_) => self
    :surveyed(id) => :surveyed(PointId { ..id, route: new_positions[id.route] })
  }
}

fn circular(surveys: [Survey], circle: [u32]) -> Mistake {
  first = surveys[circle[0]].route
  names = circle.map(at => surveys[at].route.name).join(" -> ")
  first.place.mistake("the route {first.name} depends on its own heights: {names} -> {first.name}")
}
