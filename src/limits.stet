// How much a request may ask for, and use. src/queueing.stet has how long a change may wait.
import server/http
import server/owned

// Reads a list's `after` and `limit` from the query string.
pub type Paging = owned.Wanted<500>

// A correction lists its entry's goods twice, so a page has fewer of them.
pub type CorrectionPaging = owned.Wanted<100>

// One late entry can have years of sales worked out again.
pub const cpu_time = 30s

// For the routes that change entries, and for those that show their goods, so that whatever was
// saved can be read.
pub fn for_large_entries() -> http.Options { http.Options { cpu: cpu_time, memory: 2 << 30 } }
