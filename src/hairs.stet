// In floats, a length that's exactly on a limit or a ruler's mark can come out a hair to one side.
// These are the hairs that are forgiven. They differ in size and in unit, and each decides some
// answers, so none can stand in for another.

// In millimeters, for an edge that's only just long enough to cut.
pub const edge_mm = 1e-6

// In millimeters, for a keystone that's only just deep enough. It's less than the last place that
// the mason can type, so a depth that's typed one place short is still refused.
pub const key_depth_mm = 1e-7

// In the mason's own unit, for a length that's shown. It's more than a float's error in a length,
// and less than the last place that the mason can type.
pub const label_in_unit = 1e-7
