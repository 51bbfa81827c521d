// The most that the server takes in one call. That's enough for a whole manuscript.
pub const max_call_bytes = 8_000_000
