// The terms that the claims in plan.stet use. None of this is built into the program.
part of plan

// Each point but the first is a step from one that's a step nearer.
pub spec fn is_traced(
  steps: Map<Point, Int>,
  from: Point,
  can_step: fn(Point, Point, Int) -> Bool,
) -> Bool {
  steps.get(from) == 0 and every point, count in steps {
    0 <= count < steps.size
      and (point == from or any before: Point {
        before.is_beside(point)
          and steps.get(before) == count - 1
          and can_step(before, point, count)
      })
  }
}

// No step from this point leads anywhere new, or gets anywhere sooner.
pub spec fn has_no_shortcut(
  steps: Map<Point, Int>,
  point: Point,
  can_step: fn(Point, Point, Int) -> Bool,
) -> Bool {
  steps.get(point) is some(count) and 0 <= count < steps.size and every next: Point {
    if point.is_beside(next) and can_step(point, next, count + 1) {
      steps.get(next) is some(known) and known <= count + 1
    }
  }
}

// What holds part of the way through the search. Each point is waiting or has been dealt with.
spec fn is_under_way(
  steps: Map<Point, Int>,
  waiting: Deque<Point>,
  from: Point,
  can_step: fn(Point, Point, Int) -> Bool,
) -> Bool {
  is_traced(steps, from, can_step)
    and is_nearest_first(steps, waiting)
    and every point, _ in steps {
      waiting.has(point) or has_no_shortcut(steps, point, can_step)
    }
}

// The points wait in order, and nothing has been found that's more than a step past the first.
spec fn is_nearest_first(steps: Map<Point, Int>, waiting: Deque<Point>) -> Bool {
  (every i in 0..waiting.size { steps.has(waiting[i]) }) and every i in 0..waiting.size {
    (every j in 0..i { steps[waiting[j]] <= steps[waiting[i]] })
      and every _, count in steps { count <= steps[waiting[i]] + 1 }
  }
}
