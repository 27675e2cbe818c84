// What the two listeners, and their connections, do alike at SIGTERM.

// How long the requests that the primary already has may take to be answered.
pub const timeout = 10s

// A shutdown wakes no task that isn't idle, so one that has to notice it looks this often.
pub const check_interval = 250ms
