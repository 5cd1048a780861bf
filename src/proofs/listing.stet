// What `find_names` knows partway through the surveys.
part of listing

// The row comes before the one at `position` of the survey at `at`, and has this name.
spec fn is_seen(surveys: [Survey], row: (Int, Int), name: Text, at: Int, position: Int) -> Bool {
  surveys.get(row.0) is some(survey)
    and is_named(survey.route, row.1, name)
    and (row.0 < at or (row.0 == at and row.1 < position))
}

spec fn are_found(rows: NamedRows, surveys: [Survey], at: Int, position: Int) -> Bool {
  (every name, found in rows {
    if found is some(row) {
      is_seen(surveys, (row.0, row.1), name, at, position)
    } else {
      any done, survey in surveys {
        any other in 0..survey.route.points.size {
          is_seen(surveys, (done, other), name, at, position)
        }
      }
    }
  })
    and every done, survey in surveys {
      every other, point in survey.route.points {
        if is_seen(surveys, (done, other), point.name, at, position) {
          rows.get(point.name) is some(found)
            and if found is some(row) {
              row.0 == done and row.1 == other
            } else {
              not has_own_name(surveys, done, other)
            }
        }
      }
    }
}
