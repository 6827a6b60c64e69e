// The colors of a joint that's within its limit and of one that's past it, in the protractor and
// the chart. style.css has the same two for words, as --honest and --slip.
pub const honest_rgb = "134 227 206"
pub const slip_rgb = "255 143 122"
