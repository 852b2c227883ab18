// The terms that the tests use.

import ../../pricing/terms { Terms }

pub const usual = Terms { super_rate: 12, loading_rate: 25, hours_per_week: 38 }

// These are the batch job's.
pub const capped = Terms { ..usual, super_cap: 30_000 }
