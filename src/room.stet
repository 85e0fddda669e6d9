// Chooses the audits that an upload deletes to make room for itself.

// One of an engineer's audits, and what it counts toward their quota.
pub data Share { id: Text, bytes: Size, is_queued: Bool }

// Returns the audits that have to go to free `excess` bytes, or none if that can't be done. Both
// lists have the oldest upload first. An accepted upload must get its audit, so a queued one stays.
pub fn choose(shares: [Share], excess: Int) -> List<Share>? {
  claim (result is none) == (bytes_of(may_go(shares)) < excess)
  claim if result is some(chosen) {
    chosen.size <= may_go(shares).size and chosen == may_go(shares)[..chosen.size]
  }

  // They're enough, and wouldn't be without the last.
  claim if result is some(chosen) { bytes_of(chosen) >= excess }
  claim if result is some(chosen) and chosen.size > 0 {
    bytes_of(chosen[..chosen.size - 1]) < excess
  }

  // Nobody loses an upload that's still waiting for its audit.
  claim if result is some(chosen) {
    every share in chosen { shares.has(share) and not share.is_queued }
  }

  ended = shares.filter(share => not share.is_queued)
  var count = 0, left = excess
  while left > 0 {
    share = try ended.get(count)
    left -= share.bytes
    count += 1
  }

  copy ended[..count]
}

spec fn may_go(shares: [Share]) -> [Share] { shares.filter(share => not share.is_queued) }

spec fn bytes_of(shares: [Share]) -> Int { shares.sum(share => share.bytes) }
