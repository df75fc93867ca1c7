// A run that's over. `play` and `simulate` each give one to the report.
import ./journal { Journal }

// What drove the run, with what only that kind of run has to report.
pub type Driver =
  | script(never_struck: List<Size>)  // the lines of the faults and pauses that never struck
  | busy_leaders                      // simulated leaders that make up their own edits
  | clients(longest_wait: Int)        // simulated clients, and their longest wait in ticks

pub data Run { record: Journal, driver: Driver }
