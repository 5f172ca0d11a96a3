// Learns the order of events in good runs, and shows which of those habits a bad run broke.

pub module

import ./src/traces

pub type Trace = traces.Trace
pub type Ending = traces.Ending
