# Notes

## Open questions about the spec
None.

## Rules that must always hold
README.md says what it means for calls to *conflict*, and for a purge to *cover* a call.

1. A proposed key never joins two recorded calls that conflict.
2. A hit count is exactly what a cache with that key, and those purges, would have earned on the
   recording.
3. Every key that maps to different results is reported. A change that expiry or a purge accounts
   for is never blamed on an input or called unexplained, and a purge hides no other conflict.
4. A conflict between calls with identical inputs and context is reported as unexplained, even if a
   key part such as a nonce keeps them apart, and is never blamed on a field.
5. A key part is called wasteful only if, once the missing inputs are in the key, dropping it earns
   hits and adds no conflict. One that costs no hits is never dropped, even if it was never needed.
6. No proposal is presented as proven beyond the recording, and a search that was cut short says so.
7. Every purge still works under every revised key: no proposal or waste entry drops a part that a
   purge names.
8. No explanation, waste entry or proposal uses a ruled-out field, even if a search is cut short.
   Ruling fields out doesn't change the current key's hits, its conflicts or what's unexplained.
9. The limit on results only shortens the lists. With any one limit on trials, a lower one gives
   exactly their first entries, and changes nothing else in the report.
10. A single field that supplies what's missing and isn't ruled out is never passed over for a worse
    answer, even if a search is cut short. The first explanation ranks at least as high, and the
    first proposal earns at least as much as the current key plus that field.
11. A search that says it's complete puts first the proposal with the most hits, and among those the
    fewest changes. Likewise, nothing that could be listed as waste earns as many hits as the first
    entry while dropping fewer parts.

## Other rules
- Calls and purges may be given in any order. Calls with the same time act in the order given, and
  so do purges. A purge may repeat, or fall outside the recording.
- A field that a call doesn't have differs from an empty one. Inputs, context and key parts have
  separate names.
- A lifetime runs from when a result is stored, and a hit doesn't renew it. It can't be negative,
  and with a lifetime of zero, nothing hits and nothing conflicts.
- Each key is reported once for each cause. It's only given `:expiry` or `:purged` where the result
  changed between two successive calls with the same key, inputs and context.
- An unexplained conflict that leaves no proposal doesn't stop the rest of the report. Explanations
  still cover the other conflicts of its two calls.
- There's no limit on the size of an explanation or a proposal.
- Explanations are ranked by the hits that they keep among calls with equal results, then by having
  fewer distinct values, and then by size.
- Entries in `waste` are alternatives, and can't always be combined.
- Choosing between key parts that only cost hits together is a search with `max_trials` of its own.
  If those don't suffice, the report says that ties may be missing. A runner-up with fewer hits than
  the best gets its parts back one at a time, so it may drop more than it has to.
- The searches don't look for runners-up with under half the hits of the best answer that has no
  ruled-out field. The current key plus the first explanation is always considered as a proposal.
- A runner-up isn't proposed if it makes every change that a higher one does, or if it has fewer
  hits than the best and either earns none or changes nothing.
- A search that has used its trials still takes the answers that are next in line, until it has
  1,000 divided by the number of fields that it chooses from, or five if that's more. If it has no
  answer, it goes on greedily until it has one.
- In JSON, a purge with no parts has `"key":{}`. One with no `key` at all is refused, since a
  misspelling would otherwise purge everything.
- A part that a purge names is kept and listed even if that purge covers no call. A name that no
  call's key has is neither listed nor added.
- The report lists each ruled-out field once, with inputs before context and each kind by name.
- A summary only mentions purges or ruled-out fields if there are some.
- A summary shows the values of conflicting keys, but no other values and no results. It writes
  them, and any odd name, as JSON in which every character that's unsafe to print is escaped.
