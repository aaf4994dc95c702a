# cachekey
A cache is safe only when calls with the same key deserve the same answer. Give this package calls that you recorded without the cache, and it finds the inputs that your key wrongly ignores and the parts of it that only waste hits. It then proposes revised keys, each with the hits that it would have earned.

**Its findings hold for the recording, and aren't proven for any other calls.** An input that never varied in the recording can't be found missing.

## Using it
Add it to a project with `stet add PATH/TO/THIS/FOLDER local/cachekey`.

```stet
import local/cachekey { Call }

fn visit(second: Int, campaign: Str, language: Str, page: Str) -> Call {
  Call {
    at: Moment.from_seconds(second),
    inputs: Map.of_pairs([("path", "/tea"), ("campaign", campaign)]),
    context: Map.of_pairs([("language", language)]),
    key: Map.of_pairs([("path", "/tea"), ("campaign", campaign)]),
    result: page,
  }
}

fn main() {
  calls = [
    visit(0, "mail", "en", "Tea"),
    visit(5, "mail", "fr", "Thé"),
    visit(9, "radio", "en", "Tea"),
  ]

  report = cachekey.audit(calls, 1m)  // The cache serves each result for a minute.
  Console.print(report.summary())
}
```
```text
Audited 3 calls with a lifetime of 60s.
The current key [key.campaign, key.path] earns 1 hit, 1 of them wrong.

Missing input: different inputs had different results within the lifetime (1 key):
  {"path":"/tea","campaign":"mail"}: calls 0 and 1 differ in [context.language]

Any one of these would supply what's missing:
  [context.language]

Key parts that only waste hits:
  [key.campaign], since [key.path, context.language] earns 1 hit

Proposed keys:
  [key.path, context.language]: 1 hit on the recording, adds [context.language], drops [key.campaign]

All of this holds for the recorded calls only, and isn't proven for any others.
```
demo/main.stet is a longer example, which `stet build demo/main.stet -o tmp/demo && tmp/demo` builds and runs.

### Recording calls
- Give the key in named parts. One that can't be taken apart, such as a hash, is a single part.
- Whatever the key is made from belongs in `inputs` or `context` too. Calls that differ only in their keys count as identical.
- Values are text, and are compared exactly. Use a digest for a large or binary result.
- Leave request ids and timestamps out of `inputs` and `context`. They make every call different, so they seem to explain any conflict, and none can be recognized as unexplained or as expiry.
- `json.decode_strict<List<Call>>(text)` reads calls such as `{"at":"2027-01-08T09:00:00Z","inputs":{"id":"1"},"context":{},"key":{"id":"1"},"result":"ok"}`.

### Reading the report
A field is `:key(name)`, `:input(name)` or `:context(name)`, and a call is named by its index in your list.

| In the report | What it holds |
|-|-|
| `current` | The current key's hits, and how many of them were wrong |
| `conflicts` | Each key that maps to different results, with a cause and two calls that show it |
| `unexplained` | Each set of identical inputs and context whose results conflict, under any key |
| `explanations` | Small sets of fields, any one of which supplies what the key is missing |
| `waste` | Key parts that only cost hits, once the first explanation is in the key |
| `proposals` | Revised keys, best first, with `fields`, `added`, `dropped` and `recorded_hits` |
| `search_end` | `:complete`, or `:best_only` if ties and runners-up may be missing, or `:cut_short` if better answers may be |

| Two calls with one key and different results | Inputs or context differ | They're identical |
|-|-|-|
| Less than a lifetime apart | `:missing_input` | `:unexplained` |
| At least a lifetime apart, which does no harm | `:undecided` | `:expiry` |

A result that changes within the lifetime, such as a price, shows as `:missing_input` if the calls on each side of the change happen to differ. So before you add a field, try a shorter lifetime.

No key can keep apart two calls with the same inputs, context and key, so **there are no proposals while a conflict's cause is `:unexplained`.** Record more context, or audit with a lifetime no longer than the smallest `gap` in `unexplained`, or stop caching those calls and audit `without_unexplained(calls, lifetime)`.

`replay(calls, fields, lifetime)` tries any key on any recording, so use it to test a proposal on another day's calls. `call.key_from(fields)` gives a call's key. `audit` also takes `Options { max_results: 5, max_trials: 1000 }`, which limit the length of each of the three ranked lists, and the sets of fields that each search tries.

The cache that's modeled starts empty, never runs out of room and stores a result the moment that a call misses. An audit of a million calls with 17 fields each took 15 to 25 seconds and 3.3 GB, including the calls themselves. A search that uses all of its trials adds a minute or more at that size.

## What's proved and what's tested
Two calls *conflict* if they have different results less than a lifetime apart, and a key is *safe* if it joins no two that do. The claims are in cachekey.stet, and the definitions that they share are in src/rules.stet.

**Proved,** for every recording, lifetime and choice of options:
- **It finishes.** Nothing in the package panics or loops forever, unless memory runs out. That doesn't limit how long it takes.
- **Proposals.** Each is safe, and its `recorded_hits`, `added` and `dropped` are exact. It only drops a key part that would cost it hits. There's at least one unless a conflict's cause is `:unexplained`, and in that case no key is safe.
- **Conflicts.** Every key that maps to different results is reported, with `:missing_input` and `:unexplained` whenever it has them. Each entry names two calls that have that key and different results, with the cause that the table above gives them and exactly the fields on which they differ. So a result that only expired is never blamed on a missing input.
- **Unexplained.** Any two conflicting calls with identical inputs and context are listed together. Each entry lists exactly the calls with those inputs, and names the closest two that conflict. `without_unexplained` removes exactly the listed calls.
- **Explanations.** Each keeps apart all conflicting calls that share the current key and differ in an input or in context, and needs every one of its fields to do so. There's at least one exactly when there are such calls.
- **Waste.** Compared with the current key plus the first explanation, each entry's key earns more hits and joins no new conflict. Each part that it drops would cost it hits. If a conflict's cause is `:unexplained`, the entry may also have more wrong hits, so check its `replay`.
- **Hit counts.** The hits and wrong hits in `current`, in `waste` and from `replay` are exactly those of the modeled cache. Each of these names two conflicting calls that its key joins, unless there are none. `key_parts` joins exactly the calls whose recorded keys are equal.
- **Nothing better is left out,** unless `search_end` is `:cut_short`. No safe key earns more hits than the first proposal. No other choice of parts to drop without a new conflict earns more than the first entry in `waste`, or gains anything if there's no entry.

The proofs stop at the `Report`, and are about the calls that you pass in. They can't tell whether those were recorded faithfully, or whether your cache acts like the model. None of these rules relies on a check at run time. `stet add` proves the package again to confirm that it can't panic, which takes a minute or two. To prove the same of your own code, write `claim never panics` in the function that calls it, since Stet refuses these calls under `must not panic`. slow/importer.sh tries that.

**Only tested,** by examples and against a model that compares every pair of calls and tries every set of fields:
- That a search with enough trials isn't cut short, and which runners-up it finds.
- The order of each list, apart from the hits of the first proposal and of the first entry in `waste`. That includes which explanation comes first.
- That no entry is repeated, and that `max_results` only shortens the lists.
- That work grows in step with the recording, even with many names that few calls have, such as cache busters. It can still grow faster if one key is busy throughout and they're on the calls that miss, or if many calls share each name and the lifetime spans much of the recording.
- That a proposal adds no field that it could do without.
- When a key is reported as `:expiry` or `:undecided`. It's only proved that such an entry is true, and that the key has some entry.
- The summary's wording, including its closing caveat and its warning that a search was cut short, its escaping of recorded text, and reading calls from JSON.
