// Answers at negative angles, for a tire that's taken to be symmetric.
import ./envelope { Answer, Envelope }
import ./measurements { Test }
import ./plane { Point }
import ./triangle { Triangle }

// A mirrored answer is the image of the twin's, and so is already turned to the question's side.
pub data Finding { answer: Answer, is_mirrored: Bool = false }

pub fn find(envelope: Envelope, point: Point) -> Finding {
  // A test that was run at a negative angle outranks any image.
  if envelope.may_mirror and point.angle < 0 and not envelope.tests.has(point) {
    image = image_of(envelope.answer(twin_of(point)))
    :outside(offered) = image else return Finding { answer: image, is_mirrored: true }

    // Such tests may also surround the point. Or they may be the nearest to its twin, and then the
    // offer lands at a positive angle, where nothing is mirrored.
    if not envelope.holds(point) and (offered.angle <= 0 or envelope.holds(offered)) {
      return Finding { answer: image }
    }
  }

  Finding { answer: envelope.answer(point) }
}

fn twin_of(point: Point) -> Point { Point { load: point.load, angle: -point.angle } }

// The answer that the tests would give if they'd been steered the other way. The slopes are worked
// out from the triangle's image, so they need no rule of their own, and a zero gets no sign.
fn image_of(answer: Answer) -> Answer {
  match answer {
    :measured(test, triangle) => :measured(test_image(test), triangle.map(triangle_image))
    :blended(force, triangle) => :blended(-force, triangle_image(triangle))
    :pooled(force, triangle, names) => :pooled(-force, triangle_image(triangle), names)
    :outside(nearest) => :outside(twin_of(nearest))
  }
}

fn test_image(test: Test) -> Test {
  Test { name: test.name, point: twin_of(test.point), force: -test.force }
}

// Two corners change places, so that the three still go counterclockwise.
fn triangle_image(triangle: Triangle) -> Triangle {
  Triangle { a: test_image(triangle.a), b: test_image(triangle.c), c: test_image(triangle.b) }
}
