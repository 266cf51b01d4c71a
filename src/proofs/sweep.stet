// Why the cores' tallies have the same rows as the parts, once those are put in order.
part of sweep

spec fn rows_in(parts: [Findings]) -> [Row] { parts.flat_map(found => found.history.seen.rows) }

// The span, the row above and the last row are those of the rows that were followed.
spec fn Findings.are_sound(self, setup: Setup) -> Bool {
  opaque
  seen = @history.seen
  @history.follows(setup)
    and @span.is_dated()
    and @span.rows == seen.rows.size
    and (seen.rows.size == 0 or (@above == seen.above and seen.rows.last() == @last_row))
}

spec fn Share.is_sound(self, setup: Setup) -> Bool {
  @tally.covers(setup, @tally.seen)
    and @tally.seen == rows_in(@parts)
    and every found in @parts { found.are_sound(setup) }
}

// Unless a seam was wrong, the pass has followed just these rows.
spec fn Pass.has(self, setup: Setup, rows: [Row]) -> Bool {
  @extent.rows == rows.size
    and if @is_seamless {
      @history.follows(setup)
        and @history.seen.rows == rows
        and (rows.size == 0 or rows.last() == @last_row)
    }
}

proof fn counts_add_up(parts: [Findings], row: Row) {
  claim rows_in(parts).count_of(row) == parts.sum(found => found.history.seen.rows.count_of(row))

  if parts.size > 0 { counts_add_up(parts[..parts.size - 1], row) }
}

proof fn sorting_keeps_the_rows(a: [Findings], b: [Findings]) {
  require is_permutation(a, b)
  claim is_permutation(rows_in(a), rows_in(b))

  // A count of any row is a sum over the parts, and a sum ignores their order.
  prove every row in rows_in(a) + rows_in(b) {
    rows_in(a).count_of(row) == rows_in(b).count_of(row)
  } by {
    counts_add_up(a, row)
    counts_add_up(b, row)
    permutation_sum(a, b, found => found.history.seen.rows.count_of(row))
  }
}
