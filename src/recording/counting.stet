// Counts the hits of a set of groups, and relates them to the hits of a key.

part of recording

pub spec fn Recording.timeline(self) -> Timeline { Timeline { times: @times, lifetime: @lifetime } }

// The hits of a cache whose keys are made of these fields and the parts that purges name.
pub spec fn Recording.hits_with(self, fields: [Field]) -> Int {
  opaque

  claim if has_all(fields, @purged_parts) {
    result == recorded_hits(@calls, fields, @policy())
  } by {
    @joins_until_purged(fields)
    @timeline().matches_the_cache(@classes(fields), @calls, @indexes, fields, @purges, @calls.size)
  }

  @timeline().hits(@classes(fields))
}

// Returns the hits of a cache that has one entry for each group.
pub fn Recording.hits(self, groups: Groups) -> Size {
  require groups.item_count == @calls.size
  claim result == @timeline().hits(groups.classes)

  spec sources = @timeline().sources(groups.classes)
  spec var counted = range_list(0, @calls.size).map(_ => false)
  var hits: Size = 0
  for number in 0..groups.count() {
    invariant counted.size == @calls.size and hits == counted.count(each => each)
    invariant every position, is_counted in counted {
      is_counted
        == (sources[position] != position
          and any done in 0..number { groups.group(done).has(position) })
    }

    spec before = counted
    group = groups.at(number)
    var stored = group[0]
    for at in 1..group.size {
      invariant counted.size == @calls.size and hits == counted.count(each => each)
      invariant stored == sources[group[at - 1]]
      invariant every position, is_counted in counted {
        is_counted
          == (before[position] or (sources[position] != position and group[..at].has(position)))
      }

      position = group[at]
      prove sources[position]
          == if @is_within_lifetime(stored, position) { stored } else { position } by {
        prove group.has(sources[position])
      }

      if @is_within_lifetime(stored, position) {
        prove not counted[position]
        spec counted = counted.with_item_at(position, true)
        hits = 1 + hits
      } else {
        stored = position
      }
    }
  }

  prove every position, is_counted in counted { is_counted == (sources[position] != position) } by {
    groups.share_a_group(position, sources[position])
  }

  proof counts_the_hits(counted, sources, counted.size)
  hits
}

pub proof fn Recording.hits_are_exact(self, groups: Groups, fields: [Field]) {
  require @are_groups_of(groups, fields)
  claim @timeline().hits(groups.classes) == @hits_with(fields)

  @classes_give_the_hits(groups.classes, fields)
}

pub proof fn Recording.finer_key_earns_no_more(self, fine: [Field], coarse: [Field]) {
  require every a in 0..@calls.size {
    every b in 0..@calls.size {
      not @joins_in_span(fine, a, b) or @joins_in_span(coarse, a, b)
    }
  }

  claim @hits_with(fine) <= @hits_with(coarse)

  // Each key's hits are those of its classes, and the classes can be compared.
  @classes_give_the_hits(@classes(fine), fine)
  @classes_give_the_hits(@classes(coarse), coarse)
  @timeline().finer_earns_no_more(@classes(fine), @classes(coarse))
}

pub proof fn Recording.finer_groups_earn_no_more(self, groups: Groups, key: [Field]) {
  require groups.item_count == @calls.size
  require every a in 0..@calls.size {
    every b in 0..@calls.size { not groups.joins(a, b) or @joins_in_span(key, a, b) }
  }

  claim @timeline().hits(groups.classes) <= @hits_with(key)

  @timeline().finer_earns_no_more(groups.classes, @classes(key))
}

// The groups may split the calls that the key joins, but only where those are a lifetime apart.
pub proof fn Recording.coarser_groups_earn_no_less(self, groups: Groups, key: [Field]) {
  require groups.item_count == @calls.size
  require every b in 0..@calls.size {
    every a in 0..b {
      if @joins_in_span(key, a, b) and @is_within_lifetime(a, b) { groups.joins(a, b) }
    }
  }

  claim @hits_with(key) <= @timeline().hits(groups.classes)

  @timeline().finer_earns_no_more(@classes(key), groups.classes)
}

pub proof fn Recording.more_fields_earn_no_more(self, more: [Field], fewer: [Field]) {
  require has_all(more, fewer)
  claim @hits_with(more) <= @hits_with(fewer)

  @finer_key_earns_no_more(more, fewer)
}

// Adding any of the parts that the key lacks would cost it hits.
pub spec fn Recording.lacks_only_costly(self, key: [Field], parts: [Field]) -> Bool {
  every part in parts { key.has(part) or @hits_with(key + [part]) < @hits_with(key) }
}

pub proof fn Recording.more_fields_lack_only_costly(
  self,
  more: [Field],
  key: [Field],
  parts: [Field],
) {
  claim if has_all(more, key)
      and @hits_with(key) <= @hits_with(more)
      and @lacks_only_costly(key, parts) {
    @lacks_only_costly(more, parts)
  }

  if has_all(more, key) {
    prove every part in parts { @hits_with(more + [part]) <= @hits_with(key + [part]) } by {
      @more_fields_earn_no_more(more + [part], key + [part])
    }
  }
}

spec fn Recording.are_classes_of(self, classes: [Int], fields: [Field]) -> Bool {
  classes.size == @calls.size and every a in 0..@calls.size {
    every b in 0..@calls.size { (classes[a] == classes[b]) == @joins_in_span(fields, a, b) }
  }
}

// Numbers each call by the first one that shares its key.
spec fn Recording.classes(self, fields: [Field]) -> [Int] {
  opaque

  claim @are_classes_of(result, fields) and every class in result { 0 <= class < @calls.size }

  positions = range_list(0, @calls.size)
  positions.map(a => positions.find_where(b => @joins_in_span(fields, a, b)) else a)
}

proof fn Recording.classes_give_the_hits(self, classes: [Int], fields: [Field]) {
  require @are_classes_of(classes, fields)
  claim @timeline().hits(classes) == @hits_with(fields)

  @timeline().finer_earns_no_more(classes, @classes(fields))
  @timeline().finer_earns_no_more(@classes(fields), classes)
}
