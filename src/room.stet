// Chooses the audits that an upload deletes to make room for itself.

// One of an engineer's audits, and what it counts toward their quota.
pub data Share { id: Text, bytes: Size, is_queued: Bool }

// Returns the audits that have to go to free `excess` bytes, or none if that can't be done. Both
// lists have the oldest upload first. An accepted upload must get its audit, so a queued one stays.
pub fn choose(shares: [Share], excess: Int) -> List<Share>? {
  ended = shares.filter(share => not share.is_queued)
  var count = 0, left = excess
  while left > 0 {
    share = try ended.get(count)
    left -= share.bytes
    count += 1
  }

  copy ended[..count]
}
