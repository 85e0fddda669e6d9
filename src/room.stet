// Deletes old audits to make room for an upload.
import ./access { Viewer }
import ./state { AuditKey, State }

// One of an engineer's audits, and what it counts toward their quota.
data Share { id: Text, bytes: Size, is_queued: Bool }

// Frees `excess` bytes of the viewer's quota, and returns the ids of the audits that it deleted. If
// it can't, it deletes nothing and returns none.
pub fn make_room(edit state: State, viewer: Viewer, excess: Int, may_delete: Bool) -> List<Text>? {
  claim if not may_delete or excess <= 0 or result is none { identical(state, old state) }

  // Just the audits that it names are gone, each of which had ended, and no other has changed.
  claim if result is some(ids) {
    every key: AuditKey {
      if key.0 == viewer.engineer() and ids.has(key.1) {
        has_ended(old state, viewer, key.1) and state.audits.row(key) is none
      } else {
        identical(state.audits.row(key), (old state).audits.row(key))
      }
    }
  }

  if excess <= 0 { return [] }
  if not may_delete { return none }

  ids = (try choose(shares_of(state, viewer), excess)).map(share => share.id)

  // Their files go with their rows, and an audit that has ended has no inputs.
  for id in ids { state.audits.remove(viewer.key(id)) }

  ids
}

spec fn has_ended(state: State, viewer: Viewer, id: Text) -> Bool {
  state.audits.row(viewer.key(id)) is some(stored)
    and access.read_audit(viewer, stored) is some(audit)
    and audit.status is not :queued
}

// The oldest upload comes first.
fn shares_of(state: State, viewer: Viewer) -> List<Share> {
  claim every share in result { share.is_queued or has_ended(state, viewer, share.id) }

  state.audits.all().under(viewer.engineer()).to_list().map((((_, id), stored)) => {
    audit =
      access.read_audit(viewer, stored) else panic("an audit belongs to the engineer in its key")
    Share { id, bytes: audit.file_bytes(), is_queued: audit.status is :queued }
  })
}

// Returns the audits that have to go to free `excess` bytes, or none if that can't be done. Both
// lists have the oldest upload first. An accepted upload must get its audit, so a queued one stays.
fn choose(shares: [Share], excess: Int) -> List<Share>? {
  claim (result is none) == (bytes_of(may_go(shares)) < excess)
  claim if result is some(chosen) {
    chosen.size <= may_go(shares).size and chosen == may_go(shares)[..chosen.size]
  }

  // They're enough, and wouldn't be without the last.
  claim if result is some(chosen) { bytes_of(chosen) >= excess }
  claim if result is some(chosen) and chosen.size > 0 {
    bytes_of(chosen[..chosen.size - 1]) < excess
  }

  // Nobody loses an upload that's still waiting for its audit.
  claim if result is some(chosen) {
    every share in chosen { shares.has(share) and not share.is_queued }
  }

  ended = shares.filter(share => not share.is_queued)
  var count = 0, left = excess
  while left > 0 {
    share = try ended.get(count)
    left -= share.bytes
    count += 1
  }

  copy ended[..count]
}

spec fn may_go(shares: [Share]) -> [Share] { shares.filter(share => not share.is_queued) }

spec fn bytes_of(shares: [Share]) -> Int { shares.sum(share => share.bytes) }
