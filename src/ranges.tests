fn piece(low: Int, high: Int, start: u64) -> Piece {
  Piece { start, last: start + distance(low, high), low, high }
}

test "a range finds each number and each code, whatever order its pieces' codes are in" {
  range = Range.of([piece(-2, -1, 9), piece(0, 2, 0), piece(3, 3, 5)]) else panic("it's sound")
  codes: List<u64> = [9, 10, 0, 1, 2, 5]
  expect range.count() == 6 and range.last() == 10
  expect List.filled_by(6, at => range.code_for(at - 2)) == codes
  for code in u64(0)..12 {
    expect range.number_at(code) == codes.find(code).map(at => at - 2)
  }
}

test "pieces that don't pair codes with numbers one to one are refused" {
  expect Range.of([]) is none
  expect Range.of([piece(0, 2, 1)]) is none
  expect Range.of([piece(0, 2, 0), piece(3, 4, 2)]) is none
  expect Range.of([piece(0, 2, 0), piece(each(2, 4), 4, 5)]) is none
}
