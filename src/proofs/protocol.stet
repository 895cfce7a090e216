part of protocol

proof fn join_splits_back(pieces: [[u8]], separator: u8) {
  require pieces.size > 0, every piece in pieces { not piece.has(separator) }
  claim pieces.join([separator]).parts(separator) == pieces
  claim pieces.join([separator]).size + 1 == pieces.sum(piece => piece.size + 1)
  decreases pieces.size

  spec earlier = pieces[..pieces.size - 1]
  if earlier.size > 0 { join_splits_back(earlier, separator) }
}
