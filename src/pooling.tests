// A slow model of README.md's rules for pooling.
import ./envelope { Envelope }
import ./protocol
import ./samples { FewRows, Small, Span, Step, at, model_scale, rows_of }
import ./spelling { quantity }
import ./surface { triangles_between }

const fixed_rows: [(Small, Small, Small); 3] = [(-4, -3, 1), (3, -4, 0), (1, 4, -2)]

fn model_multiple(value: Int, step: Int) -> Int {
  multiples = List.filled_by(9, i => (i - 4) * step)
  multiples.min_by(multiple => ((multiple - value).abs(), -multiple.abs())) else panic("it has 9")
}

fn model_mean(values: [Int]) -> Int {
  List
      .filled_by(9, i => i - 4)
      .min_by(mean => ((mean * values.size - values.sum()).abs(), mean.abs() % 2))
    else panic("it has 9")
}

data ModelPool { mean: Test, tests: List<Test> }

// They're in order of load, and then of angle.
fn model_pools(rows: [Test], steps: Steps) -> List<ModelPool> {
  var pools = List<ModelPool>()
  for load in -8..=8 {
    at_load = rows.filter(row => model_multiple(row.point.load, steps.load) == load)
    for angle in -8..=8 {
      tests = at_load.filter(row => model_multiple(row.point.angle, steps.angle) == angle)
      if tests.is_empty() { continue }
      mean = Test {
        name: "{quantity(load)}@{quantity(angle)}",
        point: at(
          model_mean(tests.map(test => test.point.load)),
          model_mean(tests.map(test => test.point.angle)),
        ),
        force: model_mean(tests.map(test => test.force)),
      }

      pools.push(ModelPool { mean, tests })
    }
  }

  pools
}

fn model_standing(rows: [Test]) -> List<Test> {
  rows.filter(row => {
    repeats = rows.filter(other => other.point == row.point)
    earlier = repeats.count(other => (other.force, other.name) < (row.force, row.name))
    later = repeats.size - 1 - earlier
    later == earlier or later == earlier + 1
  })
}

fn pools_in(triangle: Triangle, pools: [ModelPool]) -> List<ModelPool> {
  pools.filter(pool => triangle.tests().has(pool.mean))
}

fn model_usable(pools: [ModelPool], limits: Limits) -> List<Triangle> {
  means = Map.of(pools, pool => (pool.mean.point, pool.mean))
  expect means.size == pools.size
  triangles_between(means, model_scale(means.keys(), limits) else return []).filter(triangle => {
    points = pools_in(triangle, pools).flat_map(pool => pool.tests.map(test => test.point))
    points.all(p => {
      points.all(q => p.load - q.load <= limits.load and p.angle - q.angle <= limits.angle)
    })
  })
}

test "every answer is the model's, in any order of rows" (
  drawn: FewRows,
  step: (Step, Step),
  span: (Span, Span),
) {
  rows = rows_of(fixed_rows, drawn)
  steps = Steps { load: step.0, angle: step.1 }
  limits = Limits { load: span.0, angle: span.1 }
  envelope = Envelope(rows, limits, steps)
  backward = Envelope(rows.reversed(), limits, steps)
  unpooled = Envelope(model_standing(rows), limits)
  pools = model_pools(rows, steps)
  usable = model_usable(pools, limits)
  expect envelope.pooling?.usable_count() == usable.size

  for load in -5..=5 {
    for angle in -5..=5 {
      point = at(load, angle)
      answer = envelope.answer(point)
      expect answer == backward.answer(point)

      around = usable.filter(triangle => triangle.holds(point))
      if unpooled.answer(point) is :blended(_, _) and not around.is_empty() {
        :pooled(force, cited, names) = answer else panic("it should be pooled")
        expect around.has(cited) and around.all(other => other.area() <= cited.area())
        expect force == cited.blend(point)
        expect names[..] == pools_in(cited, pools).map(pool => pool.mean.name)
      } else {
        expect answer == unpooled.answer(point)
      }
    }
  }
}

test "pools of one test each cite what their tests would, even in a tie" (
  drawn: FewRows,
  span: (Span, Span),
) {
  rows = model_standing(rows_of(fixed_rows, drawn))
  limits = Limits { load: span.0, angle: span.1 }
  envelope = Envelope(rows, limits, Steps { load: 1, angle: 1 })
  unpooled = Envelope(rows, limits)
  for load in -4..=4 {
    for angle in -4..=4 {
      if unpooled.answer(at(load, angle)) is :blended(force, triangle) {
        expect envelope.answer(at(load, angle)) is :pooled(pooled, cited, _)
          and pooled == force
          and cited.tests().map(test => test.point) == triangle.tests().map(test => test.point)
      }
    }
  }
}

fn words_of(test: Test) -> Text {
  [test.point.load, test.point.angle, test.force].map(quantity).join(" ")
}

test "every pool is listed as in the model, and together they have each row" (
  drawn: FewRows,
  step: (Step, Step),
  skip: Step,
) {
  rows = rows_of(fixed_rows, drawn)
  steps = Steps { load: step.0, angle: step.1 }
  envelope = Envelope(rows, Limits { load: 1, angle: 1 }, steps)
  pools = model_pools(rows, steps)
  expect envelope.pooling?.pools.size == pools.size
  expect pools.sum(pool => pool.tests.size) == rows.size

  for pool in pools {
    forces = pool.tests.map(test => test.force).sorted()
    scatter = "{quantity(forces[0])} {quantity(forces[forces.size - 1])}"
    header = "tests t {forces.size} {words_of(pool.mean)} {scatter}\n"
    lines = pool.tests.map(test => "{test.name} {words_of(test)}\n").sorted()
    for skipped in [0, Int(skip)] {
      expect protocol.reply_to(envelope, "pool t {pool.mean.name} {skipped}")
        == header + lines[min(skipped, lines.size)..].join("")
    }
  }
}
