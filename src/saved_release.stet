// A published total, as it's saved.
import server/store
import ./disclosure { Total }

// `minimum` is the one that applied when it was released.
pub data Release {
  count_id: Text,
  total: Total,
  minimum: Int,
  released_at: Moment,
  analyst_id: Text,
}

pub data ReleaseIndexes { count: store.Index<Text> }

pub ReleaseIndexes is store.Indexes<Int, Release> {
  fn add_keys(edit self, _number: Int, release: Release) { @count.add(release.count_id) }
}
