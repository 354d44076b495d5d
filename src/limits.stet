// The limits on the routes whose requests are larger, or take longer, than main allows the others.

// A bid, a report or a tender's trial.
pub const max_closures_bytes = 1 << 20

pub const max_tender_bytes = 16 << 20

// For each route that runs the trains. With the largest timetable that can take about 0.4 s, which
// is over the default of 250 ms, and the rest is room for a slower machine.
pub const cpu_to_run_trains = 2s
