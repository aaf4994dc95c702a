# cachekey
This package checks a cache's key. A cache is safe only when calls with the same key deserve the same answer. Give the package calls that you recorded without the cache, and it finds the inputs that your key wrongly ignores and the parts of it that only waste hits. It then proposes revised keys, each with the hits that it would have earned.

**Its findings hold for the recording, and aren't proven for any other calls.** Read the [limits](#limits) before you change a key.

## Running an audit
Add the package to your project with `stet add PATH/TO/THIS/FOLDER local/cachekey`. That takes two or three minutes, since it proves again that the package can't panic. Then put this in src/main.stet, and run it with `stet run`.

```stet
import local/cachekey { Call }

fn visit(second: Int, campaign: Str, language: Str, page: Str) -> Call {
  Call {
    at: Moment.from_seconds(second),
    inputs: Map.of_pairs([("path", "/tea"), ("campaign", campaign)]),
    context: Map.of_pairs([("language", language)]),
    key: Map.of_pairs([("path", "/tea"), ("campaign", campaign)]),
    result: page,
  }
}

fn main() {
  calls = [
    visit(0, "mail", "en", "Tea"),
    visit(5, "mail", "fr", "Thé"),
    visit(9, "radio", "en", "Tea"),
  ]

  report = cachekey.audit(calls, 1m)  // The cache serves each result for a minute.
  Console.print(report.summary())
}
```
```text
Audited 3 calls with a lifetime of 60s.
The current key [key.campaign, key.path] earns 1 hit, 1 of them wrong.

Missing input: different inputs had different results within the lifetime (1 key):
  {"path":"/tea","campaign":"mail"}: calls 0 and 1 differ in [context.language]

Any one of these would supply what's missing:
  [context.language]

Key parts that only waste hits:
  [key.campaign], since [key.path, context.language] earns 1 hit

Proposed keys:
  [key.path, context.language]: 1 hit on the recording, adds [context.language], drops [key.campaign]

All of this holds for the recorded calls only, and isn't proven for any others.
```

The French visitor would have been given the English page, so the key needs the language. The campaign only kept the last visitor from a hit, so it can go.

demo/main.stet is a longer example. In this folder, `stet build demo/main.stet -o tmp/demo && tmp/demo` builds and runs it.

## Reading the report
`summary()` puts the report into words, and your code can read the same findings from the report itself. A field of a call is written `:key(name)`, `:input(name)` or `:context(name)`, and a call is named by its index in your list. A *purge* removes stored results early, and a *ruled-out* field is one that your cache can't key on. Both are optional, and have sections below.

| In the report | What it holds |
|-|-|
| `current` | The current key's hits, and how many of them were wrong |
| `conflicts` | Each key that maps to different results, with a cause and two calls that show it |
| `unexplained` | Each set of identical inputs and context whose results conflict, under any key |
| `explanations` | Small sets of fields, any one of which supplies what the key is missing |
| `waste` | Key parts that only cost hits, once the first explanation is in the key. The first entry has the most hits, and then the fewest parts |
| `proposals` | Revised keys, by most hits and then fewest changes, with `fields`, `added`, `dropped` and `recorded_hits` |
| `search_end` | `:complete`, or `:best_only` if ties and runners-up may be missing, even one with fewer changes, or `:cut_short` if better answers may be |
| `kept_for_purges` | The parts of the current key that any purge names |
| `removed_by_purges` | For each purge, in the order given, how many unexpired results it removed under the current key |
| `ruled_out` | The ruled-out inputs and context that some call has |

When two calls have one key and different results, this table gives the cause.

| Two calls with one key and different results | Inputs or context differ | They're identical |
|-|-|-|
| Less than a lifetime apart, with no purge of that key between them | `:missing_input` | `:unexplained` |
| Less than a lifetime apart, with such a purge, which does no harm | `:undecided` | `:purged` |
| At least a lifetime apart, which does no harm | `:undecided` | `:expiry` |

No key can keep apart two calls with the same inputs, context and key, so **there are no proposals while a conflict's cause is `:unexplained`.** Record more context, or pass the purges, or audit with a lifetime no longer than the smallest `gap` in `unexplained`, or stop caching those calls and audit `without_unexplained(calls, lifetime, purges)`.

`replay(calls, fields, lifetime)` tries any key on any recording, so use it to test a proposal on another day's calls. `call.key_from(fields)` gives the key that a call would have.

`audit` also takes `Options { max_results: 5, max_trials: 1000 }` as its third argument. `max_results` limits the length of the explanations, the waste and the proposals, and a lower one gives exactly the first entries of the same lists. `max_trials` limits how many sets of fields each search tries.

## Recording calls
- Give the key in named parts. One that can't be taken apart, such as a hash, is a single part.
- Whatever the key is made from belongs in `inputs` or `context` too. Calls that differ only in their keys count as identical.
- Values are text, and are compared exactly. Use a digest for a large or binary result.
- Leave request ids and timestamps out of `inputs` and `context`. They make every call different, so they seem to explain any conflict, and none can be recognized as unexplained or as expiry.
- Leave out calls whose results are never stored, such as errors. Otherwise they're taken for cached results, and conflict with the real ones.
- `json.decode_strict<List<Call>>(text)` reads calls such as `{"at":"2027-01-08T09:00:00Z","inputs":{"id":"1"},"context":{},"key":{"id":"1"},"result":"ok"}`.

## Purges
If content is edited while you record, and your cache purges the old result, pass the purges too. Otherwise an edit looks like a missing input or a random result.

```stet
import local/cachekey { Call, Purge }

fn visit(second: Int, page: Str) -> Call {
  path = Map<Text, Text>.of_pairs([("path", "/tea")])
  Call { at: Moment.from_seconds(second), inputs: path, key: path, result: page }
}

fn main() {
  calls = [visit(0, "$4"), visit(30, "$5"), visit(40, "$5")]
  purges = [Purge { at: Moment.from_seconds(20), key: Map.of_pairs([("path", "/tea")]) }]
  Console.print(cachekey.audit(calls, 1m, purges: purges).summary())
}
```
```text
Audited 3 calls with a lifetime of 60s.
The current key [key.path] earns 1 hit.

These findings assume that every purge is carried out.
0 of the 1 purge removed nothing.
Key parts that are kept for purges: [key.path]

Purged: identical inputs had different results after a purge (1 key):
  {"path":"/tea"}: calls 0 and 1

Proposed keys:
  [key.path]: 1 hit on the recording, unchanged

All of this holds for the recorded calls only, and isn't proven for any others.
```
- A purge *covers* each call whose recorded key has all of its parts with exactly those values, so one with no parts covers every call. At its time it removes their stored results, before any call with the same time.
- **Date a purge when the content changed,** and not when the cache heard of it. The calls were made without the cache, so they show the new result at once, and a later date leaves the change as a conflict.
- A purge finds results by their key, so every part of the current key that any purge names stays in every proposal, and is never called waste.
- If a purge removed nothing, check its names, its values and its time.
- `replay` and `without_unexplained` take the purges as their last argument too. In a replay of a key that lacks a key part which a purge names, that purge does nothing.
- `json.decode_strict<List<Purge>>(text)` reads purges such as `{"at":"2027-01-08T09:00:20Z","key":{"path":"/tea"}}`.

## Ruling out fields
If the recording has inputs or context that your cache can't key on, rule them out. This shop works out the language behind its cache, which only sees the header.

```stet
import local/cachekey { Call }

fn visit(second: Int, header: Str, language: Str, page: Str) -> Call {
  path = Map<Text, Text>.of_pairs([("path", "/tea")])
  context = Map<Text, Text>.of_pairs([("header", header), ("language", language)])
  Call { at: Moment.from_seconds(second), inputs: path, context, key: path, result: page }
}

fn main() {
  calls = [
    visit(0, "en-US", "en", "Tea"),
    visit(1, "fr-FR", "fr", "Thé"),
    visit(2, "en-GB", "en", "Tea"),
    visit(3, "en-US", "en", "Tea"),
  ]

  Console.print(cachekey.audit(calls, 1m, ruled_out: [:context("language")]).summary())
}
```
```text
Audited 4 calls with a lifetime of 60s.
The current key [key.path] earns 3 hits, 1 of them wrong.
Fields that are ruled out: [context.language]

Missing input: different inputs had different results within the lifetime (1 key):
  {"path":"/tea"}: calls 0 and 1 differ in [context.header, context.language]

Any one of these would supply what's missing:
  [context.header]

Proposed keys:
  [key.path, context.header]: 1 hit on the recording, adds [context.header]

All of this holds for the recorded calls only, and isn't proven for any others.
```
- Explanations and proposals are chosen from the other fields. A ruled-out field is still evidence, so the current key's hits, its conflicts and what's unexplained don't change.
- Fields are matched exactly, by kind and name. Naming a key part, or a field that no call has, does nothing, so check that the report lists the ones that you meant.
- **If two conflicting calls have the same key and differ only in ruled-out fields, there are no explanations, waste or proposals,** and the summary says why. No key that you can deploy is safe then. Let the cache see one of those fields, or record what it's worked out from, or stop caching those calls.
- `replay` still tries any key that it's given.

## Limits
### What a recording can't show
- An input that never varied in the recording can't be found missing.
- A proposal has only the key parts that were recorded, even if it's called unchanged. If your real key sometimes has a page number and no recorded call did, keep that part too.
- Only results less than a lifetime apart can conflict. So in a quiet recording, a part that matters, such as the user, can be called waste and dropped.
- A result that changes within the lifetime, such as a price, shows as `:missing_input` if no purge covers it and the calls on each side of the change happen to differ. The audit never guesses at a purge or a shorter lifetime. So before you add a field, look for a purge that you left out, or try a shorter lifetime.
- A purge doesn't remove the result of a call with the same time, so whole seconds can be too coarse. If a call and then an edit fall within one second, the purge seems to come first, and the edit looks like a conflict.
- One random or private page can get a field such as the user blamed for every page, even after `without_unexplained`. Audit such pages apart from the rest.
- The cache that's modeled starts empty, never runs out of room and stores a result the moment that a call misses. The package can't tell whether yours acts like that, or whether the calls and purges were recorded faithfully.

### What the report doesn't say
- An expiry hides an undecided change of the same key, since `:undecided` is only given to a key with no other cause.
- The report doesn't mark which two calls differ only in ruled-out fields. The two that it names for that key may be another pair.
- While a conflict is unexplained, the hits that an entry in `waste` gains may be wrong ones. It's listed all the same, so check its `replay`.

### What a search can miss
- If `search_end` is `:cut_short`, the answers can be far from the best. Every single field is still tried as an explanation, but a set of two or more can be missed. Rule out fields that you know to be noise, or allow more trials.
- With an unexplained conflict and dozens of noisy key parts, the search for waste can be cut short and find none.

### Time and memory
- An audit of a million calls with 17 fields each took 15 to 25 seconds and 3.3 GB, including the calls themselves. A search that uses all of its trials adds a minute or more at that size.
- With 100,000 purges by path, a million calls took up to 1.5 times as long to audit, and up to 1.7 times as long to replay.
- 2,000 builds with a key part for each of 2,000 files took 3 to 5 seconds.
- Many names that few calls have, such as cache busters, can make the work grow faster than the recording. That happens if one key is busy throughout and those names are on the calls that miss, or if many calls share each name and the lifetime spans much of the recording.
- Purges can do the same if keys have dozens of optional parts with few values, so that each call comes close to matching many purges.
- Memory can grow with the square of the fields in which two conflicting calls differ, so that 8,000 of them take over 2 GB.

## What's proved and what's tested
Two calls *conflict* if they have different results less than a lifetime apart, and no purge that covers the earlier one comes between them. A key *joins* two calls if it's the same for both, and it's *safe* if it joins no two that conflict.

The claims are in cachekey.stet, and the definitions that they share are in src/rules.stet.

### Proved
These hold for every recording, lifetime, list of purges, list of ruled-out fields and choice of options. None of them relies on a check at run time. The proofs stop at the `Report`, so they don't cover what its summary says.
- **It finishes.** Nothing in the package panics or loops forever, unless memory runs out. That doesn't limit how long it takes.
- **Proposals.** Each is safe, and its `recorded_hits`, `added` and `dropped` are exact. It only drops a key part that would cost it hits. There's at least one, unless two conflicting calls share the current key and differ only in ruled-out fields, or not at all. Then no key that you can deploy is safe.
- **Conflicts.** Every key that maps to different results is reported, with `:missing_input` and `:unexplained` whenever it has them. Each entry names two calls that have that key and different results, with the cause that the table above gives them and exactly the fields on which they differ. So a result that only expired is never blamed on a missing input.
- **Unexplained.** Any two conflicting calls with identical inputs and context are listed together. Each entry lists exactly the calls with those inputs, and names the closest two that conflict. `without_unexplained` removes exactly the listed calls.
- **Explanations.** Each keeps apart all conflicting calls that share the current key and differ in an input or in context, and needs every one of its fields to do so. If there are such calls, there's at least one explanation, unless two of them differ only in ruled-out fields. It isn't proved to be the smallest, or the real cause.
- **Waste.** Compared with the current key plus the first explanation, each entry's key earns more hits and joins no new conflict. Each part that it drops would cost it hits. There's no entry while a missing input has no explanation.
- **Purges.** No proposal or entry in `waste` drops a part of the current key that a purge names, and `kept_for_purges` has exactly those parts. The two calls that are named for a missing input or an unexplained conflict never have a purge of the earlier one between them. Each count in `removed_by_purges` is exact.
- **Ruled-out fields.** No explanation, entry in `waste` or proposal uses one, even if a search is cut short, and `ruled_out` has exactly those that some call has. Ruling fields out doesn't change the current key's hits, which keys have a missing input or an unexplained conflict, or which calls are unexplained.
- **Hit counts.** The hits and wrong hits in `current`, in `waste` and from `replay` are exactly those of the modeled cache, with the purges that work under that key. If the key isn't safe, the count comes with two conflicting calls that it joins. `key_parts` joins exactly the calls whose recorded keys are equal.
- **Single fields.** However few trials are allowed, the first proposal earns at least as much as the current key plus any one field that makes it safe and isn't ruled out.
- **Nothing better is left out** of the proposals or the waste, among keys that keep the parts in `kept_for_purges` and have no ruled-out field. This isn't promised if `search_end` is `:cut_short`.
  - No safe key earns more hits than the first proposal.
  - No way of dropping parts without a new conflict earns more than the first entry in `waste`. If there's no entry, there's nothing to gain, unless a missing input has no explanation, since waste isn't judged then.

Your own claims can rely on these, as in `claim result.current.is_exact(calls, result.key_parts, 1m)` on a function that returns an audit. To prove that your code can't panic, write `claim never panics` in the function that calls the package, since Stet refuses these calls under `must not panic`. slow/importer.sh proves a program that does both.

### Only tested
These are tested by examples, and against a model that compares every pair of calls and tries every set of fields.
- A search with enough trials isn't cut short, and finds the runners-up that it should.
- Each list is in the right order. Only the hits of the first proposal and of the first entry in `waste` are proved.
- However few trials are allowed, the first explanation ranks at least as high as any single field that supplies what's missing and isn't ruled out.
- A complete search leaves out no key with the first proposal's hits and fewer changes, and no waste with the first entry's hits and fewer parts.
- No entry is repeated, and a proposal adds no field that it could do without.
- `max_results` only shortens the lists, whatever `max_trials` is.
- Ruling fields out leaves `current`, `conflicts` and `unexplained` identical, down to which calls they name. Order, repeats, key parts and unknown fields in that list change nothing.
- A key is reported as `:expiry`, `:purged` or `:undecided` just when it should be. It's only proved that such an entry is true, and that the key has some entry.
- The summary is worded as shown, escapes recorded text, and ends with its caveat. It says when a search was cut short, why there's no proposal, what the purges did and which fields are ruled out.
- Calls and purges can be read from JSON.
- Apart from the limits above, work grows in step with the recording. That's so even if the results depend on thousands of fields, or there are thousands of cache busters, or the purges name thousands of different sets of parts.
- 100,000 purges by path don't double the time of an audit of a million calls, which slow/purges.stet times. Purges by whole key don't triple it where keys have 16 optional parts, which test/purged_searches.stet times.

## Working on the package
`stet prove --thorough` proves the claims, and `stet test --thorough --scripts` runs the tests in tests/ and the large audits in test/. The two checks in slow/ take minutes, so run them by hand. NOTES.md has the rules that must always hold.

To read the code, start at `audit` in cachekey.stet, and then src/advice.stet. The work is done by src/recording.stet, which tries keys on the calls, src/search.stet, which finds small sets of fields, and src/restoring.stet, which puts back the key parts that cost no hits.
