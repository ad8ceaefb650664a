// The arithmetic that the lever's proofs need.

part of lever

// What's left of `pounds` when `done` of a support's `count` axles have had their share.
spec fn undealt(pounds: Int, count: Int, done: Int) -> Int {
  if count < 1 { return 0 }
  size = pounds.abs()
  left = size / count * (count - done) + min(size % count, count - done)
  if pounds >= 0 { left } else { -left }
}

proof fn deal_one(pounds: Int, count: Int, done: Int) {
  require 0 <= done < count

  spec part = undealt(pounds, count, done) / (count - done)
  claim part == if pounds >= 0 { (pounds + done) / count } else { -((done - pounds) / count) }
  claim undealt(pounds, count, done + 1) == undealt(pounds, count, done) - part
}

proof fn means_are_apart(
  fronts: Int,
  front_count: Int,
  near: Int,
  rears: Int,
  rear_count: Int,
  far: Int,
) {
  require front_count >= 1, rear_count >= 1, near < far
  claim if fronts <= front_count * near and rears >= rear_count * far {
    rears * front_count - fronts * rear_count >= 1
  }
}
