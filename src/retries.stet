// Remembers the posts that were counted under an idempotency key, for a day.
//
// The server library does too, and answers most retries before they get here. But it only knows one
// that has the same bytes, and only while its file `state.repeats` is intact.
import json { Json }
import sha256
import server/store

// A hash of a key and a post, which is the same however the post was written.
pub type Fingerprint = [u8; 32]

pub fn fingerprint<T: Json>(key: Str, post: T) -> Fingerprint {
  sha256.sha256(json.quote(key) + json.encode(post))
}

const kept_for = 24h

// When each was counted.
pub type KeyedPosts = store.Table<Fingerprint, Moment, store.OnDisk, KeyedPostIndexes>

pub data KeyedPostIndexes { expires: store.Due }

pub KeyedPostIndexes is store.Indexes<Fingerprint, Moment> {
  fn add_keys(edit self, _post: Fingerprint, counted: Moment) { @expires.add(counted + kept_for) }
}

// Returns false for a retry, which doesn't make its key last any longer.
pub fn admit(edit posts: KeyedPosts, post: Fingerprint, now: Moment) -> Bool {
  // A row may be removed late, so its time is what counts.
  if posts.get(post) is some(counted) and now < counted + kept_for { return false }
  posts.put(post, now)
  true
}
