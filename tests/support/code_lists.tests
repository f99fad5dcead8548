// Sets of codes as plain lists, to compare the real ones with.

import random { Rng }
import /src/code_sets { CodeSet, CodeSets, no_codes }

pub fn set_of(edit sets: CodeSets, codes: [Int]) -> CodeSet {
  var set = no_codes
  for code in codes { set = sets.union(set, sets.stretch(code, 1)) }
  set
}

pub fn codes_where(end: Int, is_kept: fn(Int) -> Bool) -> List<Int> {
  List.filled_by(end, code => code).filter(is_kept)
}

// Code 0 and some others, which may be few or nearly all.
pub fn random_codes(edit rng: Rng, bits: Int) -> List<Int> {
  share = rng.float()
  codes_where(1 << bits, code => code == 0 or rng.chance(share))
}
