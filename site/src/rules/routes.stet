// The ways that integers have down an outline, to the cases that aren't split.
import ./budgets
import ./cases { Case, are_alike, lands, share_reasoning }
import ./conditions { Point }
import ./regions { Region }

// All the reasoning that's passed on one way down, and the mark at the end of it.
pub data Route { words: Text, is_marked: Bool }

// These integers have this route through the case. `so_far` has the words down to the case's own.
pub spec fn follows(case: Case, point: Point, so_far: Str, route: Route) -> Bool {
  case.condition.holds(point)
    and if case.cases.is_empty() {
      so_far == route.words and case.is_marked == route.is_marked
    } else {
      any child in case.cases {
        follows(child, point, read_on(so_far, child.reasoning), route)
      }
    }
}

spec fn read_on(so_far: Str, reasoning: Str) -> Str {
  if reasoning.is_blank() { so_far } else { "{so_far}{reasoning}\n\n" }
}

// Ids make no difference to routes.
pub proof fn alike_follow_alike(one: Case, other: Case, point: Point, so_far: Str, route: Route) {
  require are_alike(one, other), share_reasoning(one, other)
  claim follows(one, point, so_far, route) == follows(other, point, so_far, route)

  prove every at in 0..one.cases.size {
    follows(one.cases[at], point, read_on(so_far, one.cases[at].reasoning), route)
      == follows(other.cases[at], point, read_on(so_far, other.cases[at].reasoning), route)
  } by {
    alike_follow_alike(
      one.cases[at],
      other.cases[at],
      point,
      read_on(so_far, one.cases[at].reasoning),
      route,
    )
  }
}

// The points that have each route.
type Routes = Map<Route, Region>

spec fn has(routes: Routes, route: Route, point: Point) -> Bool {
  routes.get(route) is some(region) and region.has(point)
}

spec fn has_mark(routes: Routes, is_marked: Bool, point: Point) -> Bool {
  any route: Route { route.is_marked == is_marked and has(routes, route, point) }
}

// Whether the inherited points have the same routes below one case as below the other.
pub fn are_same(one: Case, other: Case, inherited: Region) -> Bool {
  claim if succeeds and result {
    every point: Point {
      if inherited.has(point) {
        (every route: Route {
          follows(one, point, "", route) == follows(other, point, "", route)
        })
          and every is_marked: Bool {
            lands(one, point, is_marked) == lands(other, point, is_marked)
          }
      }
    }
  }

  var first = Routes(), second = Routes()
  collect(edit first, one, inherited, "")
  collect(edit second, other, inherited, "")
  is_inside(first, second) and is_inside(second, first)
}

fn collect(edit found: Routes, case: Case, inherited: Region, so_far: Str) {
  claim if succeeds {
    every point: Point {
      every route: Route {
        has(found, route, point)
          == (has(old found, route, point)
            or (inherited.has(point) and follows(case, point, so_far, route)))
      }
    }
  }

  claim if succeeds {
    every point: Point {
      every is_marked: Bool {
        has_mark(found, is_marked, point)
          == (has_mark(old found, is_marked, point)
            or (inherited.has(point) and lands(case, point, is_marked)))
      }
    }
  }

  var budget = budgets.unlimited()
  allowed = inherited.within(case.condition, edit budget)
  if case.cases.is_empty() {
    route = Route { words: so_far, is_marked: case.is_marked }
    found.get_or_insert(route, regions.nothing()).add_all(allowed, edit budget)
  }

  spec own = found
  for at, child in case.cases {
    invariant every point: Point {
      every route: Route {
        has(found, route, point)
          == (has(own, route, point)
            or (allowed.has(point) and any done in case.cases[..at] {
              follows(done, point, read_on(so_far, done.reasoning), route)
            }))
      }
    }

    invariant every point: Point {
      every is_marked: Bool {
        has_mark(found, is_marked, point)
          == (has_mark(own, is_marked, point)
            or (allowed.has(point)
              and any done in case.cases[..at] { lands(done, point, is_marked) }))
      }
    }

    words: Text = if child.reasoning.is_blank() { so_far } else { "{so_far}{child.reasoning}\n\n" }
    collect(edit found, child, allowed, words)
  }
}

fn is_inside(some_routes: Routes, others: Routes) -> Bool {
  claim if succeeds and result {
    every point: Point {
      every route: Route {
        if has(some_routes, route, point) { has(others, route, point) }
      }
    }
  }

  var budget = budgets.unlimited()
  for route, region in some_routes {
    invariant every point: Point {
      every done: Route {
        if not _rest.has(done) and has(some_routes, done, point) { has(others, done, point) }
      }
    }

    if not region.is_inside(others.get(route) else regions.nothing(), edit budget) { return false }
  }

  true
}
