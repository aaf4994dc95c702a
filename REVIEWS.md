# Reviews

## 2027-01-09, at df98004
I called the built package from a program that isn't committed.
- 60,000 random recordings, with purges, ruled-out fields, tied times and missing fields, against a
  brute-force model of my own. Hits, causes, explanations and the best proposal all agreed.
- 11,500 pairs of audits that differed only in `max_results`, which found bug 2.
- About 25 shapes of recording at growing sizes, up to 320,000 calls, which found bug 1.
- Recordings built from a known answer, odd names, no calls, times thousands of years apart, bad
  JSON, and an importer with claims of its own. slow/importer.sh passes.

### Bugs
**1. Purging by whole keys takes minutes, if keys have optional parts.**
- Input: a search page's calls, 100 ms apart, with a lifetime of 10 minutes. Each key has one of 50
  paths. It also has each of 16 filters with a chance of 30%, and the value 0 or 1. The inputs equal
  the key, and so does the result, written as text. Every tenth call's whole key is purged 5 s later.
- Right: seconds, as without the purges. README.md said that work grows in step with the recording,
  and neither of its exceptions applied: no key is busy, and the lifetime is a small part of it.
- Seen: twice the calls take about four times as long. `audit` alone took:

| Calls | No purges | The same purges, by path | By whole key |
|-|-|-|-|
| 40,000 | 0.7 s | 0.3 s | 5 s |
| 80,000 | 1.5 s | 0.9 s | 19 s |
| 160,000 | 3.2 s | 2.1 s | 68 s |
| 320,000 | 6.2 s | 3.4 s | 278 s |

**2. `max_results` changes the first explanation and the waste, once a search has used its trials.**
- Input: these calls, each with path=/tea in its key and inputs, a lifetime of 60 s, and
  `Options { max_results: 1, max_trials: 2 }`.

| Time | Also in the key | Context | Result |
|-|-|-|-|
| 0 s | campaign=a | agent=x, lang=en | Tea |
| 1 s | campaign=a | agent=y, lang=fr | Thé |
| 2 s | campaign=b | agent=z, lang=fr | Thé |

- Right: the first entry of each list that `max_results: 5` gives with the same trials. That's the
  explanation [context.lang] and the waste [key.campaign], with `search_end` `:complete`. NOTES.md
  says that "`max_results` only shortens the lists, after they're ranked".
- Seen: the explanation is [context.agent], there's no waste, and `search_end` is `:best_only`.
- It's rare with the default 1,000 trials. There the first explanation and the first proposal changed
  in 1 of 5,000 random recordings, which had up to 40 calls and 50 fields.

### For the owner to decide
README.md or NOTES.md allows each of these, but each could hurt a user. I saw them all.
1. **A proposal can drop a part that the recording shows to matter, with no warning of its own.**
   The key and the input are the user, and the lifetime is 60 s. Users a and b get "empty" at 0 s and
   1 s, and c and d get their own carts at 100 s and 200 s. The user is called waste, and the only
   proposal is the empty key, which would show one user another's cart. Only results within a
   lifetime count. Should a report say when a revised key joins different results that are further
   apart?
2. **A search that's cut short can miss a single field that explains everything.** 50,000 calls,
   100 ms apart with a lifetime of 10 minutes, depend on 200 paths and 4 languages. The language is
   ruled out, each has 20 headers, and the context also has 30 random on/off flags. The path and the
   header earn 18,508 hits. The only explanation is 18 flags, and the best proposal earns 6 hits. The
   summary does say that there may be better answers. 2,000 trials do no better, and 5,000 find it.
3. **One pair that differs only in ruled-out fields empties the explanations, waste and proposals**
   (the open question in NOTES.md). `search_end` is still `:complete`. The report doesn't mark which
   pair it was, and `without_unexplained` keeps those calls, so nothing helps to leave them out. A
   ruled-out request id does this to any page whose result is random.
4. **Waste can turn right answers into wrong ones, while a conflict is unexplained.** Four calls with
   the same inputs have the keys c=b, c=a, c=a and c=a, at 0, 50, 65 and 111 s, and only the last has
   another result. With a lifetime of 60 s there's 1 hit, which is right. The part c is said to "only
   waste hits", since dropping it earns 2 hits, "1 of them wrong".
5. **An edit with no purge is blamed on any field that happens to differ.** "$4" for one browser and
   "$5" for another, 30 s later, gives a proposal to key on the browser.
6. **One busy page that keeps changing is slow, with a cache buster in every key.** The calls are
   100 ms apart, the result changes every 5 s and the lifetime is 10 minutes. 40,000 calls took 60 s,
   and the first proposal has 39,901 parts.
7. **An importer can't use some of the claims.** After `stet add`, a function that returns the first
   conflict's `earlier` can't prove that it's below `calls.size`. The prover stops at a step of the
   package's own, at src/conflicts.stet:139. The same claim proves inside the project, and an
   importer's claims about the proposals, the call count and panics do prove.

## 2027-01-09, at 6047801
A second look at the same code, again from a program that isn't committed. The numbers go on from
the review above, whose bugs are still open.
- Calls with thousands of fields each, which found bugs 3 and 4, and thousands of optional key parts.
- 20,000 random recordings of up to 80 calls, with rare fields, purges and few trials, against a
  model of my own. It checked the order of the three ranked lists, repeats, needless added fields,
  runner-up explanations and the fewest changes. All agreed, and bug 5 came from a tie built by hand.
- 200,000 shuffled calls and 20,000 purges, all within 600 distinct seconds. The hits, wrong hits and
  removals were exact.
- JSON with offsets, nanoseconds, a leap second, nulls and repeated names, README.md's three
  examples, and its advice on unexplained conflicts and on another day's calls.

### Bugs
**3. A build cache's recording takes minutes, if the results depend on many parts of the key.**
- Input: builds a minute apart, with a lifetime of 10 minutes. The key and the inputs have a part for
  each source file, with its version. Before every second build, one random file gets a new version.
  The result is a digest of all the versions, so the key is right as it is.
- Right: seconds. README.md gives 15 to 25 s for a million calls with 17 million fields in all, and
  says that work grows in step with the recording. None of its exceptions applies. The third
  recording below takes 2 s if every result is the same.
- Seen: the right answer, which is the unchanged key, after the times below. With a lifetime of a
  day, the third also takes 125 s, and 136 s with `max_trials: 0`.

| Builds | Files | Fields in all | `audit` alone |
|-|-|-|-|
| 500 | 500 | 0.5 million | 3.5 s |
| 1,000 | 1,000 | 2 million | 22 s |
| 2,000 | 2,000 | 8 million | 125 s |
| 3,000 | 3,000 | 18 million | 340 s |

**4. Four calls can take gigabytes, if they differ in thousands of fields.**
- Input: four calls a second apart, with a lifetime of 60 s. The key and the inputs have the parts
  x0, x1 and so on, like a model's features, or the files of two releases. In calls 0 and 2 every
  value is "0", and so is the result. In calls 1 and 3 they're all "1".
- Right: megabytes, since the largest of these recordings is under 2 MB of JSON. README.md gives
  3.3 GB for a million calls.
- Seen: twice the parts take four times the memory. The peak was 0.6 GB with 4,000 parts, 2.4 GB with
  8,000 and 9.5 GB with 16,000, which took 11 s. 100 calls with 8,000 random values each took 2.7 GB.

**5. A complete search can miss the proposal with the fewest changes, depending on the parts' names.**
- Input: these calls, with a lifetime of 60 s. Each also has path=/tea in its key, has inputs that
  equal its key, and gets "Tea".

| Time | campaign | region | tenant |
|-|-|-|-|
| 0 s | mail | a | a |
| 50 s | mail | b | b |
| 100 s | radio | b | b |

- Right: the first proposal drops just the campaign. `replay` says that this key is safe and earns
  1 hit, which is the most. NOTES.md ranks proposals "by hits, and then by fewer changes", and
  README.md has `:best_only` for when ties may be missing.
- Seen: the only proposal, and the only entry in `waste`, drops the region and the tenant for that
  1 hit, and keeps the campaign. `search_end` is `:complete`. If the campaign is renamed to
  utm_campaign, it's the only part that's dropped.
- It's rare. None of the 20,000 random recordings showed it.

### For the owner to decide
README.md or NOTES.md allows each of these, but each could hurt a user. I saw them all.

8. **One random page spoils the advice for every other, and `without_unexplained` doesn't cure it.**
   20,000 calls, 100 ms apart with a lifetime of 10 minutes, are spread over 100 paths, 3 campaigns
   in the key, and 3 languages and 50 users in the context. Pages depend on the path and the language,
   but one is random. `without_unexplained` removes only 60 of its 208 calls. The next audit says to
   add the language and the user, finds no waste and earns 2,085 hits. With that whole page left out,
   it adds the language, drops the campaign and earns 18,632. With 200 users and 5 browsers, nothing
   is unexplained at all, and the only proposal earns 125 hits. Should a report say which keys need
   each field of an explanation?
9. **A proposal that's "unchanged" leaves out any key part that wasn't recorded.** Two calls with
   path=/tea give the proposal [key.path]. On another day, path=/tea is followed by path=/tea with
   page=2, which has another result. The real key gives no wrong hit, but `replay` of the proposal's
   `fields` gives one. A part that only a purge names is left out too.
10. **A purge misses a call that's logged with the same time.** With times in whole seconds, a call
    at 20 s gets "$4", the edit and its purge follow within that second, and another browser gets
    "$5" at 21 s. The report says that the purge removed nothing, and proposes keying on the browser.
11. **An expiry hides an undecided change of the same key.** With the user in the context and a
    lifetime of 60 s, users a, b and a get three different results at 0, 100 and 200 s. The key is
    only reported as `:expiry`, and nothing says that another user got another result.
