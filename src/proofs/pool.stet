part of pool

proof fn names_differ(one: SetPoint, other: SetPoint, name: [u8]) {
  require is_named(one, name), is_named(other, name)
  claim one == other

  spells_one_number(name.parts('@')[0], one.load, other.load)
  spells_one_number(name.parts('@')[1], one.angle, other.angle)
}

proof fn spells_one_number(word: [u8], a: Int, b: Int) {
  require spells(word, a), spells(word, b)
  claim a == b

  spec of_a = fixed_point_text(a, 6)
  spec of_b = fixed_point_text(b, 6)

  // The point is seven bytes from the end of each, so neither can be the longer.
  has_one_point(a)
  has_one_point(b)
  prove of_a.size == of_b.size
}

proof fn has_one_point(millionths: Int) {
  spec full = fixed_point_text(millionths, 6)
  claim full.size >= 8
  claim every at, byte in full { (byte == '.') == (at == full.size - 7) }
}

// A mean is between its tests, and so rounds as they do.
proof fn mean_rounds_alike(pool: Pool, rows: [Test], steps: Steps) {
  require has_its_rows(pool, rows, steps)
  claim rounds_to(pool.mean.point.load, steps.load, pool.set_point.load)
  claim rounds_to(pool.mean.point.angle, steps.angle, pool.set_point.angle)

  prove every test in pool.tests { steps.set_point(test.point) == pool.set_point }
  prove every test in pool.tests {
    rounds_to(test.point.load, steps.load, pool.set_point.load)
      and rounds_to(test.point.angle, steps.angle, pool.set_point.angle)
  }
}

proof fn rounds_one_way(value: Int, step: Int, one: Int, other: Int) {
  require step > 0, rounds_to(value, step, one), rounds_to(value, step, other)
  claim one == other
}
