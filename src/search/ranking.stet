// Puts the answers that a search found in the order that they're reported in.

part of search

// Puts the answers in order, and leaves out those with under half the hits of the best.
fn Search.ranked(self, found: [Trial]) -> List<List<Field>> {
  proved require found.size > 0
  proved require every answer in found { @is_answer(answer.fields) and @is_measured(answer) }
  claim result.size > 0 and every fields in result { @is_answer(fields) }
  claim every answer in found { answer.hits <= @hits_with(result[0]) }

  // Among sets with the same hits, one with fewer values is less likely to work only by chance.
  sorted = found.sorted_by(
    answer => (
      -answer.hits,
      @recording.labels_across_purges(answer.fields).count,
      answer.fields.size,
    )
  )
  close = sorted.filter(answer => answer.hits * 2 >= sorted[0].hits)
  close.map(answer => @listed(answer.fields))
}

fn Search.listed(self, fields: [Field]) -> List<Field> {
  claim if @is_answer(fields) { @is_answer(result) }
  claim @hits_with(fields) <= @hits_with(result)

  sorted = in_order(fields)
  proof @recording.more_fields_earn_no_more(@fixed + fields, @fixed + sorted)
  prove every field in sorted { not @needs(fields, field) or @needs(sorted, field) } by {
    @still_needs(fields, sorted, field)
  }

  sorted
}
