// The numbers that tell a rhythm from its neighbors, its echoes and a trend. They play no part in
// the score or the shuffles, so none of them can get a period suggested that fails the test.
//
// None is derived from a theory. They're judgments, which were checked on drawn diaries that have a
// known rhythm. `own_peak_drift` and `weeks_in_a_level` are as old as the scan, and the others came
// with the fitting of spokes.
//
// Each is guarded by the tests in tuning.tests that have its name, except where a comment says not.
//
// A spoke's merit is the sum of squares that it explains, and its noise is the variance that's
// left.

// These place a peak, in scan.stet and spokes.stet. A drift is the turns that one period gains on
// another, over the whole diary.

// A peak is moved only to a period that drifts less than this from it.
pub const sharpening_drift = 0.5

// A whole number of days is tried as a spoke's cycle if it drifts less than this from the peak.
pub const whole_days_drift = 0.5

// A peak that drifts no more than this from the moon or the week may be just that one's own.
pub const own_peak_drift = 0.3

// The real moon can be a night early at one end of a diary, and a night late at the other.
pub const moons_leeway = 2

// These judge a spoke, in spokes.stet.

// Thousands of spokes are tried, so chance alone gives some of them a few times the noise in merit.
// These are how many times it takes to be believed.
pub const to_be_clear = 40.0
pub const to_outdo_a_suspect = 16.0
pub const to_outdo_whole_days = 10.0
pub const to_outdo_the_peak = 4.0

// A spoke's edges are never quite exact. So even with no noise, it has to beat the moon's or the
// week's merit by one part in this many.
pub const edge_error_parts = 14.0

// A thin spoke is at most this many nights wide, and one part in this many of a turn.
pub const thin_nights = 3
pub const thin_parts = 5

// These decide which rhythm gets the credit, in echoes.stet.

// A thin spoke makes half its period as lopsided as the period itself. So a period's likelihood is
// multiplied by its days to this power.
pub const length_power = 0.75

// A spoke with over this many times the moon's or the week's merit fits clearly better.
pub const clearly_better = 1.25

// A period is beside the moon or the week if it's within one part in this many of it. No test
// guards this, since halving or doubling it spoiled none of some 11,000 right verdicts.
pub const beside_parts = 5

// A spoke with under one part in this many of a rhythm's merit may be only the crumbs of its edges.
pub const crumb_parts = 16.0

// A spoke stands out if it explains over one part in this many of what the rhythms have left.
pub const standing_out_parts = 3.0

// To be more than a part of a rhythm's shape, a spoke needs over this many times the merit of that
// whole shape. The moon and the week were suspects from the start, so they need less.
pub const suspect_over_shape = 0.67
pub const other_over_shape = 1.15

// The rhythms' spokes are each fitted again without the others, this many times. Like
// `beside_parts`, this has no guard.
pub const refitting_rounds = 2

// These recognize a trend, in trend.stet.

// Each of a trend's levels lasts for this many weeks at least.
pub const weeks_in_a_level = 3

// The levels and the spoke are each measured without the other, this many times. Like
// `beside_parts`, this has no guard.
pub const settling_rounds = 3

// A trend is real if its levels differ by over this many times what noise would make them.
pub const real_trend = 2.0

// A spoke can outlast a trend only if it keeps over one part in this many of its merit without it.
pub const outlasting_parts = 3.0
