// Why a range's codes and numbers pair off one to one.

part of ranges

// The pieces start at code 0, are in order of code, and share none.
spec fn codes_rise(pieces: [Piece]) -> Bool {
  pieces.size > 0 and pieces[0].start == 0 and every j in 0..pieces.size {
    every i in 0..j { pieces[i].last < pieces[j].start }
  }
}

// The pieces are in order of number, and have each one from `low` to `high` once.
spec fn numbers_tile(pieces: [Piece], low: Int, high: Int) -> Bool {
  pieces.size > 0
    and pieces[0].low == low
    and pieces[pieces.size - 1].high == high
    and (every at in 1..pieces.size { pieces[at].low == pieces[at - 1].high + 1 })
    and every j in 0..pieces.size {
      every i in 0..j { pieces[i].high < pieces[j].low }
    }
}

spec fn has_all(pieces: [Piece], others: [Piece]) -> Bool {
  every other in others { pieces.has(other) }
}

pub proof fn piece_has_numbers(range: Range, piece: Piece, code: Int) {
  require range.by_code.has(piece), piece.start <= code <= piece.last
  claim range.number_of(code) == piece.low + code - piece.start
}

pub proof fn one_code_per_number(range: Range, a: Int, b: Int) {
  require range.number_of(a) is not none, range.number_of(a) == range.number_of(b)
  claim a == b

  unfold range.number_of(a)
}

// No other piece has a code from the end of the one before this to the end of this one.
pub proof fn code_is_in_piece(range: Range, at: Int, code: Int) {
  require 0 <= at < range.by_code.size, code <= range.by_code[at].last
  require at == 0 or code > range.by_code[at - 1].last
  claim (range.number_of(code) is not none) == (code >= range.by_code[at].start)
}

// The piece that has this number.
pub spec fn Range.piece_with(self, number: Int) -> Piece {
  require @low <= number <= @high
  claim @by_number.has(result) and @by_code.has(result) and result.low <= number <= result.high

  @by_number[@by_number.partition_point(piece => piece.high < number)]
}
