// Fills 256 MB with small charges alone, and settles them all. It takes a few minutes.
import ../test/many_settlements { check_refunds }

fn main() { check_refunds("256M", wide_charges: 0) }
