// The tested region, and what the data says about any one point.
import ./measurements { Test }
import ./plane { Point }

pub type Answer = measured(Test) | outside

pub type Envelope { pub readonly tests: Map<Point, Test> }

pub fn Envelope.new(take tests: Map<Point, Test>) -> Envelope { Envelope { tests } }

pub fn Envelope.answer(self, point: Point) -> Answer {
  if @tests.get(point) is some(test) { :measured(test) } else { :outside }
}
