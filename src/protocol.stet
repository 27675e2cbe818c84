// The lines that travel between the relay and those who connect to it. A line ends at LF alone, and
// a CR is data like any other byte, so that bodies and answers pass through unchanged.

pub const max_line_size = 1024

// The primary and the secondary run the old code, and the candidate runs the new.
pub type Role = primary | secondary | candidate

// Returns the token of a `login TOKEN` line.
pub fn parse_login(line: [u8]) -> Str? { (try line.strip_prefix("login ")).utf8() }
