// Pairs a range's numbers with its codes. A planned range is one piece, whose codes count up
// from 0. Each release that widens it may add pieces, wherever it finds free codes.

part proofs/ranges

// The codes from `start` to `last` stand for the numbers from `low` to `high`.
pub data Piece { start: u64, last: u64, low: Int, high: Int }
  where low <= high and i128(last) - start == i128(high) - low

// Both lists have the same pieces, so that a code and a number can each be found by a search.
//
// The `where` repeats part of a claim. It's what removes the guards from `search_for_code`, since
// checking doesn't use a type's claims.
pub type Range {
  pub readonly low: Int,
  pub readonly high: Int,
  pub readonly by_code: List<Piece>,
  pub readonly by_number: List<Piece>,
}
  where by_number.size > 0
    and by_number[0].low == low
    and by_number[by_number.size - 1].high == high
    and every at in 1..by_number.size { by_number[at].low == by_number[at - 1].high + 1 }
  claim codes_rise(@by_code) and numbers_tile(@by_number, @low, @high)
  claim has_all(@by_code, @by_number) and has_all(@by_number, @by_code)

pub fn Range.new(low: Int, high: Int) -> Range {
  require low <= high

  claim result.low == low and result.high == high
  claim result.by_code.size == 1 and result.last() == high - low
  claim count_of(result.by_code) == high - low + 1

  piece = Piece { start: 0, last: distance(low, high), low, high }
  Range { low, high, by_code: [piece], by_number: [piece] }
}

// The pieces are in order of number. Returns none if they skip or repeat a number, if two of them
// share a code, or if none has code 0.
pub fn Range.of(take by_number: List<Piece>) -> Range? {
  by_code = by_number.sorted_by(piece => piece.start)
  if by_code.is_empty() or by_code[0].start != 0 { return none }

  for at in 1..by_code.size {
    invariant codes_rise(by_code[..at])
    invariant numbers_tile(by_number[..at], by_number[0].low, by_number[at - 1].high)

    if by_code[at].start <= by_code[at - 1].last { return none }
    if by_number[at].low != i128(by_number[at - 1].high) + 1 { return none }
  }

  Range { low: by_number[0].low, high: by_number[by_number.size - 1].high, by_code, by_number }
}

pub fn Range.has(self, number: Int) -> Bool { @low <= number <= @high }

// The highest code.
pub fn Range.last(self) -> u64 { @by_code[@by_code.size - 1].last }

pub fn Range.count(self) -> i128 {
  claim result == count_of(@by_code)

  var count: i128 = 0
  for piece in @by_code { count += i128(piece.last) - piece.start + 1 }

  count
}

// The lowest code that's at least `from`.
pub fn Range.next_code(self, from: u64) -> u64 {
  proved require from <= @last()
  claim from <= result <= @last() and every code in from..result { @number_of(code) is none }

  max(from, @by_code[@by_code.partition_point(piece => piece.last < from)].start)
}

// The first piece that has this code or a higher one.
fn Range.piece_from(self, code: u64) -> Piece? {
  claim if result is some(found) {
    @by_code.has(found) and code <= found.last and every piece in @by_code {
      piece.last < code or piece == found or found.last < piece.start
    }
  } else {
    code > @last()
  }

  @by_code.get(@by_code.partition_point(piece => piece.last < code))
}

// In a range of one piece, a number's code is its distance from the low end.
pub fn Range.is_one_piece(self) -> Bool { @by_code.size == 1 }

pub inline fn Range.number_at(self, code: u64) -> Int? {
  claim never panics
  claim result == @number_of(code)

  if @is_one_piece() and code <= distance(@low, @high) { return number_after(@low, code) }

  piece = try @piece_from(code)
  if code < piece.start { none } else { number_after(piece.low, code - piece.start) }
}

pub inline fn Range.code_for(self, number: Int) -> u64 {
  proved require @has(number)
  claim never panics
  claim @number_of(result) == number

  if @is_one_piece() { distance(@low, number) } else { @search_for_code(number) }
}

// This isn't inline, since an importer's check would then have to prove its guards, and may not.
fn Range.search_for_code(self, number: Int) -> u64 {
  proved require @has(number)
  claim never panics
  claim @number_of(result) == number

  piece = @by_number[@by_number.partition_point(piece => piece.high < number)]
  piece.start + distance(piece.low, number)
}

pub fn distance(low: Int, number: Int) -> u64 {
  require low <= number

  claim result == number - low
  claim number_after(low, result) == number

  u64(i128(number) - low)
}

// The wraps are exact for a number in the range. They're needed since a distance can exceed any
// Int.
pub fn number_after(low: Int, distance: u64) -> Int { low +% Int.wrap(distance) }

// The number that a code stands for, if any.
pub spec fn Range.number_of(self, code: Int) -> Int? {
  opaque

  claim if result is some(number) { 0 <= code <= @last() and @low <= number <= @high }
  claim if code == 0 { result is not none }
  claim if @by_code.size == 1 {
    result == if 0 <= code <= @last() { @low + code } else { none }
  }

  piece = @by_code[try @by_code.find_where(piece => piece.start <= code <= piece.last)]
  piece.low + code - piece.start
}

pub spec fn count_of(pieces: [Piece]) -> Int { pieces.sum(piece => piece.last - piece.start + 1) }
