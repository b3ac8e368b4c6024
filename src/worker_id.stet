// How workers are told apart, and what they're called.

// Linux reuses process IDs, so it takes the start time as well to name one process.
pub data WorkerId { pid: Int, start_tick: Int }

pub WorkerId is Ordered

pub type Names = Map<WorkerId, Text>
