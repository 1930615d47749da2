// Checks that a full memory loses no refunds. slow/refunds.stet has many more open charges.
import ./support/full

fn main() { full.check_refunds("64M", wide_charges: 270) }
