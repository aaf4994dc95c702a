# cachekey
Examines recorded calls to find inputs that a cache key wrongly ignores, and parts of the key that only waste hits.
