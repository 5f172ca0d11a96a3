// Learns the order of events in good runs, and shows which of those habits a bad run broke.

pub module
