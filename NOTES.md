# Notes

## Open questions about the spec
None.

## Rules that must always hold
Two calls *conflict* if they had different results less than a lifetime apart, and no purge that
covers the earlier one came between them. A purge *covers* a call whose recorded key has each of its
parts with exactly that value.

1. A proposed key never joins two recorded calls that conflict.
2. A hit count is exactly what a cache with that key, and those purges, would have earned on the
   recording.
3. Every key that maps to different results is reported, and a result that merely expired is never
   blamed on a missing input.
4. A conflict between calls with identical inputs and context is reported as unexplained, and is
   never blamed on a field.
5. A key part is called wasteful only if, once the missing inputs are in the key, dropping it earns
   hits and adds no conflict.
6. No proposal is presented as proven beyond the recording, and a search that was cut short says so.
7. Every purge still works under every revised key: no proposal or waste entry drops a part that a
   purge names.
8. A change that a purge accounts for is never blamed on an input or called unexplained, and a purge
   hides no other conflict.
9. No explanation, waste entry or proposal uses a ruled-out field, even if a search is cut short.
10. Ruling fields out doesn't change the current key's hits, its conflicts or what's unexplained.
11. The limit on results only shortens the lists. With any one limit on trials, a lower one gives
    exactly their first entries, and changes nothing else in the report.
12. A single field that supplies what's missing and isn't ruled out is never passed over for a worse
    answer, even if a search is cut short. The first explanation ranks at least as high, and the
    first proposal earns at least as much as the current key plus that field.
13. A search that says it's complete puts first the proposal with the most hits, and among those the
    fewest changes. Likewise, nothing that could be listed as waste earns as many hits as the first
    entry while dropping fewer parts.

## Other rules
- Calls may be given in any order. Those with the same time are replayed in the order given.
- A field that a call doesn't have differs from an empty one. Inputs, context and key parts have
  separate names.
- A lifetime can't be negative. With a lifetime of zero, nothing hits and nothing conflicts.
- A call exactly one lifetime later is outside the lifetime, as with HTTP's max-age. The lifetime
  runs from when a result is stored, and a hit doesn't renew it.
- "Identical recorded inputs" are the inputs and the context, and not the key. So a conflict is
  unexplained even if a key part, such as a nonce or a user, happens to keep the two calls apart.
- If two calls with the same inputs, context and key conflict, there are no proposals at all. The
  rest of the report is still made.
- A change within the lifetime that no purge covers is a conflict like any other, and can be blamed
  on an input. The audit never guesses at a purge or a shorter lifetime.
- Waste is listed, with its wrong hits, even if an unexplained conflict makes the hits that it gains
  wrong ones.
- Each key is reported once for each cause. `:undecided` is only given to a key with no other cause,
  and `:expiry` or `:purged` only where the result changed between two successive calls with the
  same key, inputs and context. That's `:expiry` if they're a lifetime or more apart, even across a
  purge. Calls that a purge separates and whose inputs or context differ are `:undecided`.
- An explanation or a proposal has no added field that it could do without. There's no limit on
  its size.
- Explanations are ranked by the hits that they keep among calls with equal results, then by having
  fewer distinct values, and then by size. Proposals are ranked by hits, and then by fewer changes.
- An explanation covers every conflict between calls whose inputs differ, even if one of those calls
  is also in an unexplained conflict.
- A key part that costs no hits is never dropped or called waste, even if the recording never
  needed it.
- Entries in `waste` are alternatives, and can't always be combined.
- Choosing between key parts that only cost hits together is a search with `max_trials` of its own.
  If those don't suffice, the report says that ties may be missing. A runner-up with fewer hits than
  the best gets its parts back one at a time, so it may drop more than it has to.
- The searches don't look for runners-up with under half the hits of the best. The current key plus
  the first explanation is always considered as a proposal.
- A runner-up isn't proposed if it makes every change that a higher one does, or if it has fewer
  hits than the best and either earns none or changes nothing.
- A search that has used its trials still takes the answers that are next in line, until it has
  1,000 divided by the number of fields that it chooses from, or five if that's more.
- A search that reaches `max_trials` with no answer goes on greedily until it has one.
- Purges may be given in any order, repeat, or fall outside the recording. A purge comes before any
  call with the same time, and purges with the same time act in the order given.
- A purge with no parts covers every call. In JSON that's `"key":{}`. A purge with no `key` at all is
  refused, since a misspelling would otherwise purge everything.
- A part of the current key that any purge names is kept and listed, even if that purge covers no
  call. A name that no call's key has is neither listed nor added.
- In a replay of a key that lacks a key part which a purge names, that purge does nothing.
- For each purge, the report counts the unexpired results that it removed under the current key.
- A summary only mentions purges if there are some. It then says how many, how many removed nothing,
  which parts are kept for them, and that the findings assume that they're carried out.
- A million calls with 100,000 purges by path take at most twice as long as without.
- Purging by whole keys that have optional parts makes an audit take at most three times as long.
- Only inputs and context can be ruled out. They're matched exactly, by kind and name, in any order
  and with any repeats. Naming a key part, or a field that no call has, does nothing.
- Explanations and proposals are chosen and ranked among the fields that aren't ruled out, so "the
  best" above is the best of those.
- Two conflicting calls that share a key and differ only in ruled-out fields are a missing input,
  with no explanation, waste or proposal.
- The report lists each ruled-out field that some call has once, with inputs before context and each
  kind by name. A summary names them on one line, and only if there are some.
- A summary shows the values of conflicting keys, but no other values and no results. It writes
  them, and any odd name, as JSON in which every character that's unsafe to print is escaped.
