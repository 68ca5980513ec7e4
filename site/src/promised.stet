// The figures that the claims promise. They're spelled out here, and not taken from the code's own
// constants, so that a slip in one of those fails a proof instead of changing the promise too. Only
// claims and spec functions may use them.

// Lengths of time, in steps.
pub const twentieth_of_day = 42
pub const twelfth_of_day = 70
pub const tenth_of_day = 84
pub const day = 840
pub const day_and_half = 1260
pub const ten_days = 8400

// While there's water, an end that has stopped for good closes an opening this often.
pub const steps_between_freezes = 3

// Rewind keeps at most this many stops.
pub const most_stops = 200

// The ice and the reserve add up to `total` specks, and each step brings the reserve up to its low
// mark.
pub const total = 27_000
pub const low_reserve = 1000

// A ridge speck freezes at this height, and doesn't wear while it's among the youngest.
pub const full_height = 1800
pub const youngest_specks = 6000

// Pointing finds a ridge within this many specks.
pub const pointing_reach: F32 = 2
