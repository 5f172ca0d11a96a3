// Learns the order of events in good runs, and shows which of those habits a bad run broke.

pub module

import ./src/rules
import ./src/traces

pub type Trace = traces.Trace
pub type Ending = traces.Ending

pub type Rule = rules.Rule
pub type Kind = rules.Kind
pub type Verdict = rules.Verdict
pub type Breach = rules.Breach
pub type Fault = rules.Fault
