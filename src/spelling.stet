// How a load, an angle or a force is written, in a reply, in a pool's name or in the log.
import decimal
import ./plane { places }

pub fn quantity(millionths: Int) -> Text {
  claim spells(result, millionths)
  claim not result.has(' ') and not result.has('\n') and not result.has('@')
  claim if -100_000_000_000_000 <= millionths <= 100_000_000_000_000 { result.size <= 17 }

  decimal.text(millionths, places).without_trailing_zeros()
}

// The word is the number with all six places, but for zeros at the end of those, and a bare point.
pub spec fn spells(word: [u8], millionths: Int) -> Bool {
  full = fixed_point_text(millionths, 6)
  word.is_prefix_of(full)
    and word.size >= full.size - 7
    and every at in word.size..full.size { full[at] == '0' or at == full.size - 7 }
}
