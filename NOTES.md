# Notes

## Open questions about the spec
- **What is proposed when identical calls conflict?** If two calls have the same inputs, context and
  key, no key can keep them apart, and the spec says that a proposal never joins them. So there are
  then no proposals at all. The rest of the report is still made, and the caller can set those calls
  aside or shorten the lifetime.
- **Does a call exactly one lifetime later fall within the lifetime?** We say no, as HTTP's max-age
  does. The lifetime runs from when a result is stored, and a hit doesn't renew it.
- **What are "identical recorded inputs"?** We take them to be the inputs and the context. The key
  isn't among them, so a conflict is unexplained even if something in the key, such as a nonce,
  happens to keep the two calls apart. So if the user is recorded only in the key, two users' calls
  are unexplained, and `without_unexplained` removes them all. The alternative is to count the key's
  parts as inputs, which would hide a random result behind a nonce.
- **Should a result that changed over time be blamed on an input?** Say that a price is $4 at 0 s for
  browser A and at 50 s for B, and $5 at 70 s for A and at 130 s for B, with a lifetime of 60 s. We
  report the expiry, but also a missing input, and propose adding the browser, since the spec forbids
  joining the calls at 50 s and 70 s. A random result can likewise make a harmless field look needed,
  and with cache busters an explanation can have thousands of fields. The alternative is to suggest
  a shorter lifetime wherever time alone would explain the conflicts.
- **Is a part waste if the hits that it costs would be wrong?** With an unexplained conflict, dropping
  a part can move an expiry, so that a conflict which the key already joined is now served. One
  recording goes from 3 hits, all right, to 4 hits, 3 of them wrong. We list it, with its wrong hits.
  The alternative is to list no waste that adds a wrong hit.

## Rules that must always hold
1. A proposed key never joins two recorded calls that had different results less than a lifetime
   apart.
2. A hit count is exactly what a cache with that key would have earned on the recording.
3. Every key that maps to different results is reported, and a result that merely expired is never
   blamed on a missing input.
4. A conflict between calls with identical inputs and context is reported as unexplained, and is
   never blamed on a field.
5. A key part is called wasteful only if, once the missing inputs are in the key, dropping it earns
   hits and adds no conflict.
6. No proposal is presented as proven beyond the recording, and a search that was cut short says so.

## Other rules
- Calls may be given in any order. Those with the same time are replayed in the order given.
- A field that a call doesn't have differs from an empty one. Inputs, context and key parts have
  separate names.
- A lifetime can't be negative. With a lifetime of zero, nothing hits and nothing conflicts.
- Each key is reported once for each cause. `:undecided` is only given to a key with no other cause,
  and `:expiry` only where the result changed between two successive calls with the same inputs.
- An explanation or a proposal has no added field that it could do without. There's no limit on
  its size.
- Explanations are ranked by the hits that they keep among calls with equal results, then by having
  fewer distinct values, and then by size. Proposals are ranked by hits, and then by fewer changes.
- An explanation covers every conflict between calls whose inputs differ, even if one of those calls
  is also in an unexplained conflict.
- A key part that costs no hits is never dropped or called waste, even if the recording never
  needed it.
- Entries in `waste` are alternatives, and can't always be combined.
- The searches don't look for runners-up with under half the hits of the best. The current key plus
  the first explanation is always considered as a proposal.
- A runner-up isn't proposed if it makes every change that a higher one does, or if it has fewer
  hits than the best and either earns none or changes nothing.
- `max_results` only shortens the lists, after they're ranked. It's `max_trials` that ends a search.
- A search that reaches `max_trials` with no answer goes on greedily until it has one.
- A summary shows the values of conflicting keys, but no other values and no results. It writes
  them, and any odd name, as JSON in which every character that's unsafe to print is escaped.
