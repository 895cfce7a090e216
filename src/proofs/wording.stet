part of wording

proof fn join_lacks(pieces: [[u8]], separator: u8, byte: u8) {
  require byte != separator, every piece in pieces { not piece.has(byte) }
  claim not pieces.join([separator]).has(byte)
}
