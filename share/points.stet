// What a catch is worth. The page quotes these numbers.

pub const points_per_catch = 10
pub const points_per_miss = 5

// What a fault scores for each tester who caught it, if `misses` others didn't.
pub fn catch_points(misses: Size) -> Int { points_per_catch + points_per_miss * misses }

pub proof fn rarer_catches_score_more(misses: Size, more_misses: Size) {
  claim catch_points(misses) > 0
  claim if more_misses > misses { catch_points(more_misses) > catch_points(misses) }
}
