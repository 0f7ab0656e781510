// Chance that never changes its mind. The same seed and question always get the same answer, which
// is why a farm's story can be forgotten and told again.

// This is Chris Wellons's "lowbias32" hash. It keeps to 32 bits, which a browser multiplies
// quickly.
fn scramble(number: u32) -> u32 {
  first = (number ^ (number >> 16)) *% 0x7feb352d
  second = (first ^ (first >> 15)) *% 0x846ca68b
  second ^ (second >> 16)
}

fn answer(seed: Int, question: Int) -> u32 {
  scramble(scramble(u32.wrap(seed) +% 0x9e3779b9) +% u32.wrap(question))
}

pub fn below(seed: Int, question: Int, count: Int) -> Int {
  require count > 0
  claim 0 <= result < count

  Int(answer(seed, question)) % count
}

// A number that's at least 0 and less than 1.
pub fn fraction(seed: Int, question: Int) -> F64 { F64(answer(seed, question)) / 4294967296.0 }

// A number from -1 to 1.
pub fn wobble(seed: Int, question: Int) -> F64 { fraction(seed, question) * 2.0 - 1.0 }

test "two questions to one seed get unrelated answers" {
  var pairs = List.filled(9, 0)
  for seed in 0..9000 { pairs[below(seed, 1, 3) * 3 + below(seed, 2, 3)] += 1 }
  expect pairs.all(count => 900 < count < 1100)
}
