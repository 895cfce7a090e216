// Answers at negative angles, for a tire that's taken to be symmetric.
import ./envelope { Answer, Envelope }
import ./gaps { Limits }
import ./measurements { Test }
import ./plane { Point }
import ./slopes { has_run_in_angle, has_run_in_load }
import ./triangle { Triangle }

// A mirrored answer is the image of the twin's, and so is already turned to the question's side.
pub data Finding { answer: Answer, is_mirrored: Bool = false }

// The point is in the tested region, or else it may be mirrored and its twin is.
spec fn is_answered(envelope: Envelope, point: Point) -> Bool {
  envelope.is_tested(point)
    or (envelope.may_mirror and point.angle < 0 and envelope.is_tested(twin_of(point)))
}

pub fn find(envelope: Envelope, point: Point) -> Finding {
  spec is_reflected = envelope.may_mirror and point.angle < 0
  spec plain = envelope.answer(point)
  spec twin = twin_of(point)

  // Symmetry only changes a refusal, with the flag, at a negative angle.
  claim if not is_reflected or plain is not :outside(_) { result == Finding { answer: plain } }

  // It gives a force just if the twin has one. That force is marked, and is the twin's opposite.
  claim result.is_mirrored
    == (is_reflected and envelope.is_tested(twin) and not envelope.is_tested(point))

  claim if result.is_mirrored { is_image(result.answer, envelope.answer(twin)) }
  claim (result.answer is :outside(_)) == not is_answered(envelope, point)

  // It never offers a point that it would refuse, or one that's further off.
  claim if result.answer is :outside(offered) {
    is_answered(envelope, offered)
      and plain is :outside(own)
      and not is_nearer(envelope, point, own, than: offered)
  }

  claim if is_reflected and result.answer is :outside(offered) {
    plain is :outside(own)
      and envelope.answer(twin) is :outside(nearest)
      and offered == choose_offer(envelope, point, own, twin_of(nearest))
  }

  // Tests that were run at negative angles outrank any image.
  if not envelope.may_mirror or point.angle >= 0 or envelope.holds(point) {
    return Finding { answer: envelope.answer(point) }
  }

  image = image_of(envelope.answer(twin_of(point)))
  :outside(turned) = image else return Finding { answer: image, is_mirrored: true }
  :outside(own) = envelope.answer(point) else never
  Finding { answer: :outside(choose_offer(envelope, point, own, turned)) }
}

// `own` is the point's nearest, and `turned` is its twin's nearest, turned over.
fn choose_offer(envelope: Envelope, point: Point, own: Point, turned: Point) -> Point {
  proved require envelope.may_mirror, envelope.is_tested(twin_of(turned))

  // The offer is the twin's, unless that's refused or the point's own is nearer.
  claim if is_answered(envelope, turned) and not is_nearer(envelope, point, own, than: turned) {
    result == turned
  } else {
    result == own
  }

  // If the twin's nearest is at a negative angle, it turns over to where nothing is mirrored.
  is_refused = turned.angle > 0 and not envelope.holds(turned)
  is_beaten = envelope.surface.scale.is_exactly_nearer(point, own, turned)
  if is_refused or is_beaten { own } else { turned }
}

spec fn is_nearer(envelope: Envelope, target: Point, a: Point, than: Point) -> Bool {
  envelope.surface.scale.exact_squared_distance(target, a)
    < envelope.surface.scale.exact_squared_distance(target, than)
}

fn twin_of(point: Point) -> Point {
  claim result.load == point.load and result.angle + point.angle == 0

  Point { load: point.load, angle: -point.angle }
}

spec fn is_image(image: Answer, answer: Answer) -> Bool {
  match answer {
    :measured(test, none) => image is :measured(found, none) and is_test_image(found, test)
    :measured(test, some(triangle)) => image is :measured(found, some(cited))
      and is_test_image(found, test)
      and is_triangle_image(cited, triangle)
    :blended(force, triangle) =>
      image is :blended(given, cited) and given + force == 0 and is_triangle_image(cited, triangle)
    :pooled(force, triangle, names) => image is :pooled(given, cited, named)
      and given + force == 0
      and is_triangle_image(cited, triangle)
      and named == names
    :outside(nearest) => image == :outside(twin_of(nearest))
  }
}

spec fn is_test_image(image: Test, test: Test) -> Bool {
  image.name == test.name and image.point == twin_of(test.point) and image.force + test.force == 0
}

// Only the slope by load changes sign, and a slope is withheld from both or from neither.
spec fn is_triangle_image(image: Triangle, triangle: Triangle) -> Bool {
  is_test_image(image.a, triangle.a)
    and is_test_image(image.b, triangle.c)
    and is_test_image(image.c, triangle.b)
    and image.gradient().per_load + triangle.gradient().per_load == 0
    and image.gradient().per_angle == triangle.gradient().per_angle
    and image.gradient().divisor == triangle.gradient().divisor
    and every limits: Limits {
      has_run_in_load(image, limits) == has_run_in_load(triangle, limits)
        and has_run_in_angle(image, limits) == has_run_in_angle(triangle, limits)
    }
}

// The answer that the tests would give if they'd been steered the other way. The slopes are worked
// out from the triangle's image, so they need no rule of their own, and a zero gets no sign.
fn image_of(answer: Answer) -> Answer {
  claim is_image(result, answer)

  match answer {
    :measured(test, triangle) => :measured(test_image(test), triangle.map(triangle_image))
    :blended(force, triangle) => :blended(-force, triangle_image(triangle))
    :pooled(force, triangle, names) => :pooled(-force, triangle_image(triangle), names)
    :outside(nearest) => :outside(twin_of(nearest))
  }
}

fn test_image(test: Test) -> Test {
  Test { name: test.name, point: twin_of(test.point), force: -test.force }
}

// Two corners change places, so that the three still go counterclockwise.
fn triangle_image(triangle: Triangle) -> Triangle {
  claim is_triangle_image(result, triangle)

  Triangle { a: test_image(triangle.a), b: test_image(triangle.c), c: test_image(triangle.b) }
}
