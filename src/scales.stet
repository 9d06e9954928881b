// The scales of the whole numbers that fees and times are worked out in.

// A Percent's `units` are hundredths of a percent.
pub const hundred_percent = 10_000

// A rate's `units` times a quantity's are ten-thousandths of a cent, which are called its parts.
pub const parts_in_a_cent = 10_000

// Only the claims use the rest. They're written out again so that a slip above fails a proof.
pub const spec_hundred_percent = 10_000
pub const spec_parts_in_a_cent = 10_000

// Half a cent is rounded up.
pub spec fn nearest_cent(parts: Int) -> Int {
  (parts + spec_parts_in_a_cent / 2) / spec_parts_in_a_cent
}
