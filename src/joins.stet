// Facts about joining pieces of text with one byte between them.

pub proof fn join_splits_back(pieces: [[u8]], separator: u8) {
  require pieces.size > 0, every piece in pieces { not piece.has(separator) }
  claim pieces.join([separator]).parts(separator) == pieces
  claim pieces.join([separator]).size + 1 == pieces.sum(piece => piece.size + 1)
  decreases pieces.size

  spec earlier = pieces[..pieces.size - 1]
  if earlier.size > 0 { join_splits_back(earlier, separator) }
}

pub proof fn join_lacks(pieces: [[u8]], separator: u8, byte: u8) {
  require byte != separator, every piece in pieces { not piece.has(byte) }
  claim not pieces.join([separator]).has(byte)
}
