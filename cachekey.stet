// Audits a cache key against a recording of uncached calls.

pub module
