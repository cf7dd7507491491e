// Limits that the routes of several modules share.
import server/http

// For a request that may name every cell. If its items are short, it can hold millions of them, and
// they take many times its size in memory.
pub const large_request = http.Options { max_body: 64 << 20, memory: 1 << 30 }
