# Notes

## Open questions about the spec
- **What is proposed when identical calls conflict?** If two calls have the same inputs, context and
  key, no key can keep them apart, and the spec says that a proposal never joins them. So there are
  then no proposals at all. The rest of the report is still made, and the caller can set those calls
  aside or shorten the lifetime.
- **Does a call exactly one lifetime later fall within the lifetime?** We say no, as HTTP's max-age
  does. The lifetime runs from when a result is stored, and a hit doesn't renew it.
- **What are "identical recorded inputs"?** We take them to be the inputs and the context. The key
  isn't among them, so a conflict is unexplained even if something in the key, such as a nonce,
  happens to keep the two calls apart.

## Rules that must always hold
1. A proposed key never joins two recorded calls that had different results less than a lifetime
   apart.
2. A hit count is exactly what a cache with that key would have earned on the recording.
3. Every key that maps to different results is reported, and a result that merely expired is never
   blamed on a missing input.
4. A conflict between calls with identical inputs and context is reported as unexplained, and is
   never blamed on a field.
5. A key part is called wasteful only if, once the missing inputs are in the key, dropping it earns
   hits and adds no conflict.
6. No proposal is presented as proven beyond the recording, and a search that was cut short says so.
