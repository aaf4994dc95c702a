import cachekey { Call, Field, Options, Proposal, Purge, audit, without_unexplained }
import ./model
import ./samples { all_fields, call, key_parts }

test "a session that stood in for the language is replaced by it, and a constant part is kept" {
  calls = [
    call(0, "path=/a session=1 v=2", "path=/a", "hello", "lang=en"),
    call(1, "path=/a session=2 v=2", "path=/a", "bonjour", "lang=fr"),
    call(2, "path=/a session=3 v=2", "path=/a", "hello", "lang=en"),
    call(3, "path=/b session=3 v=2", "path=/b", "bye", "lang=en"),
  ]

  expect audit(calls, 1m).proposals == [
    Proposal {
      fields: [:key("path"), :key("v"), :context("lang")],
      added: [:context("lang")],
      dropped: [:key("session")],
      recorded_hits: 1,
    },
  ]
}

test "a key that's as good as any is proposed unchanged" {
  calls = [1, 2, 1].map(id => call(0, "hash=h{id}", "id={id}", "r{id}"))
  expect audit(calls, 1m).proposals
    == [Proposal { fields: [:key("hash")], added: [], dropped: [], recorded_hits: 1 }]
}

test "a key that can't be taken apart is replaced by the inputs that matter" {
  calls =
    [(1, 1), (2, 2), (1, 3)].map(((id, ad)) => call(0, "url={id}{ad}", "id={id} ad={ad}", "r{id}"))
  expect audit(calls, 1m).proposals.map(proposal => proposal.fields) == [[:input("id")]]
}

test "no key is proposed while identical calls with one key conflict" {
  calls = [
    call(0, "k=dice", "x=dice", "3"),
    call(5, "k=dice", "x=dice", "6"),
    call(6, "k=page", "x=page", "hello", "lang=en"),
    call(7, "k=page", "x=page", "bonjour", "lang=fr"),
  ]

  report = audit(calls, 1m)
  expect report.proposals.is_empty() and report.explanations == [[:context("lang")]]
  expect audit(calls, report.unexplained[0].gap).proposals[0].added == [:context("lang")]
  expect audit(without_unexplained(calls, 1m), 1m).proposals[0].added == [:context("lang")]
}

test "calls at the two ends of time are audited like any others" {
  (first, last) = (-576_460_752_303, 576_460_752_303)
  calls = [call(last, "k=1", "x=2", "b"), call(first, "k=1", "x=1", "a")]
  span = Duration.from_seconds(last - first)
  expect audit(calls, span).proposals[0].added.is_empty()
  expect audit(calls, span + 1us).proposals[0].added == [:input("x")]
}

test "an empty recording leaves the key empty" {
  expect audit([], 1m).proposals
    == [Proposal { fields: [], added: [], dropped: [], recorded_hits: 0 }]
}

fn hits(calls: [Call], fields: [Field], lifetime: Duration, purges: [Purge]) -> Int {
  model.hits(calls, fields, lifetime, purges).0
}

test "every proposal is safe, exact and without a needless change" (seed: u64, max_trials: u8) {
  (calls, purges) = samples.recording(seed)
  ruled_out = samples.ruled_out_for(seed)
  allowed = model.allowed(all_fields, ruled_out)
  for lifetime in [0s, 1s, 3s, 1h] {
    for options in [Options {}, Options { max_trials: max_trials % 4, max_results: 2 }] {
      report = audit(calls, lifetime, options, purges, ruled_out)
      expect report.proposals.is_empty() == not model.is_safe(calls, allowed, lifetime, purges)
      expect report.proposals.size <= options.max_results
      expect report.proposals.map(proposal => -proposal.recorded_hits).is_sorted()
      expect report.kept_for_purges == model.kept_parts(calls, purges)
      for proposal in report.proposals {
        fields = proposal.fields
        expect fields.all(field => allowed.has(field))
        expect report.kept_for_purges.all(part => fields.has(part))
        expect model.is_safe(calls, fields, lifetime, purges)
        expect model.hits(calls, fields, lifetime, purges) == (proposal.recorded_hits, 0)
        expect fields
          == report.key_parts.filter(part => not proposal.dropped.has(part)) + proposal.added
        expect report.proposals.count(other => other.fields == fields) == 1
        for part in proposal.dropped {
          expect hits(calls, fields + [part], lifetime, purges) < proposal.recorded_hits
        }

        for field in proposal.added {
          expect not model.is_safe(calls, fields.filter(other => other != field), lifetime, purges)
        }
      }
    }
  }
}

test "no safe key earns more hits than the first proposal" (seed: u64, max_trials: u8) {
  (calls, purges) = samples.recording(seed)
  ruled_out = samples.ruled_out_for(seed)
  for lifetime in [3s, 1h] {
    most_hits = model.best_proposal(calls, lifetime, purges, ruled_out)?.hits
    for options in [Options {}, Options { max_trials: max_trials % 8, max_results: 2 }] {
      report = audit(calls, lifetime, options, purges, ruled_out)
      best = report.proposals.first() else continue
      if report.search_end is not :cut_short { expect most_hits == best.recorded_hits }
      if model.is_safe(calls, key_parts, lifetime, purges) {
        expect best.recorded_hits > report.current.hits or best.fields == report.key_parts
      }
    }
  }
}
