// How much of the process's memory the shadow work may take. When memory runs out, any connection
// may be stopped, the primary's too. The clients' listener counts on half, so these stay well
// inside the rest.
import runtime

pub data Budget { trial_bytes: Size, comparison_bytes: Size, report_rows: Size }

// A row of each kind, with their copies in a report that's being sent.
const bytes_per_row = 8 << 10

pub fn for_this_process() -> Budget {
  for_limit(runtime.read(:memory_limit) else Int.max_value())  // A process may have no limit.
}

fn for_limit(memory: Int) -> Budget {
  require memory >= 0

  Budget {
    trial_bytes: min(memory / 32, 64 << 20),
    comparison_bytes: min(memory / 8, 1 << 30),
    report_rows: min(memory / 16 / bytes_per_row, 10_000),
  }
}

expect for_limit(256 << 20)
  == Budget { trial_bytes: 8 << 20, comparison_bytes: 32 << 20, report_rows: 2048 }

expect for_limit(2 << 30)
  == Budget { trial_bytes: 64 << 20, comparison_bytes: 256 << 20, report_rows: 10_000 }
