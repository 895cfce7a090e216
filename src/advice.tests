// README.md's advice on choosing the limits, tried on drawn campaigns.
import random
import ./envelope { Envelope }
import ./gaps { Limits }
import ./measurements { Test }
import ./plane { Point, unit }
import ./pool { Steps }
import ./protocol { reply_to }
import ./samples { at, request_for, test_at }

type SweepCount = Int where 2 <= it <= 5
type Degrees = Int where 3 <= it <= 30
type FarAngle = Int where 60 <= it <= 360

// Sweeps in angle, 10,000 apart in load, with a sample every 0.1 degrees.
data Campaign { sweep_count: SweepCount, degrees: Degrees, seed: u32 }

const sweep_step = 10_000 * unit
const wobble = 300 * unit
const advised = Limits { load: 15_000 * unit, angle: unit }

fn Campaign.rows(self) -> List<Test> {
  var rng = random.new(@seed), rows = List<Test>()
  for sweep in 0..@sweep_count {
    for sample in 0..=10 * @degrees {
      load = sweep * sweep_step + rng.below(2 * wobble + 1) - wobble
      rows.push(test_at(load, sample * unit / 10, rng.below(1000 * unit)))
    }
  }

  rows
}

// These are clear of the outer sweeps' wobble, and `margin` from each end.
fn Campaign.questions(self, margin: Int = 0) -> List<Point> {
  var rng = random.new(@seed + 1)
  width = (@sweep_count - 1) * sweep_step - 2 * wobble
  List.filled_by(200, _ => {
    at(wobble + rng.below(width), margin + rng.below(@degrees * unit - 2 * margin))
  })
}

test "nothing between wobbling sweeps is refused, whatever else was tested far away" (
  campaign: Campaign,
  far_angle: FarAngle?,
) {
  var rows = campaign.rows()
  if far_angle is some(angle) { rows.push(test_at(0, angle * unit)) }
  envelope = Envelope(rows, advised)
  for point in campaign.questions() { expect envelope.holds(point) }
}

test "once the tests span both limits, a far test changes no answer among them" (
  campaign: Campaign,
  far_angle: FarAngle,
  is_pooled: Bool,
) {
  limits = Limits { load: sweep_step + 2 * wobble, angle: 2_500_000 }
  wide = Campaign { ..campaign, sweep_count: max(campaign.sweep_count, 3) }
  steps: Steps? = if is_pooled { Steps { load: sweep_step, angle: unit } } else { none }
  before = Envelope(wide.rows(), limits, steps)
  after = Envelope(wide.rows() + [test_at(0, far_angle * unit)], limits, steps)
  for point in wide.questions(margin: unit) {
    expect reply_to(after, request_for(point)) == reply_to(before, request_for(point))
  }
}

test "between the pools of wobbling sweeps, every answer is pooled" (campaign: Campaign) {
  limits = Limits { ..advised, angle: 2_500_000 }
  envelope = Envelope(campaign.rows(), limits, Steps { load: sweep_step, angle: unit })
  for point in campaign.questions(margin: unit) {
    expect envelope.answer(point) is :pooled(_, _, _)
  }
}
