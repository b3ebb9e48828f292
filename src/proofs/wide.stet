// Lemmas about place values. Each is stated for every run, as the claims that use them are.
part of wide

proof fn weights_multiply(i: Int, j: Int) {
  require i >= 0, j >= 0
  claim every run: Run { run.weight(i + j) == run.weight(i) * run.weight(j) } by {
    big.exponents_add(2, i * run.piece_bits, j * run.piece_bits)
  }
}

pub proof fn zeros_add_nothing(x: Wide, count: Int) {
  require count >= x.pieces.size
  claim every run: Run { x.value_below(run, count) == x.value(run) }
}

proof fn same_pieces(x: Wide, y: Wide, count: Int) {
  require every at in 0..count { x.word_at(at) == y.word_at(at) }
  claim every run: Run { x.value_below(run, count) == y.value_below(run, count) }
}

proof fn one_piece_differs(x: Wide, y: Wide, at: Int, count: Int) {
  require 0 <= at < count, every i in 0..count { i == at or x.word_at(i) == y.word_at(i) }
  claim every run: Run {
    y.value_below(run, count)
      == x.value_below(run, count) + (y.value_at(run, at) - x.value_at(run, at)) * run.weight(at)
  }

  if count - 1 == at { same_pieces(x, y, at) } else { one_piece_differs(x, y, at, count - 1) }
}

proof fn moved_down(x: Wide, y: Wide, start: Int, count: Int) {
  require start >= 0, count >= 0, every at in 0..count { y.word_at(at) == x.word_at(start + at) }
  claim every run: Run {
    x.value_below(run, start + count)
      == x.value_below(run, start) + run.weight(start) * y.value_below(run, count)
  }

  if count > 0 {
    moved_down(x, y, start, count - 1)
    weights_multiply(start, count - 1)
  }
}

proof fn carried_is_bounded(x: Wide, count: Int) {
  require count >= 0
  claim every run: Run {
    if x.is_carried(run, count) { 0 <= x.value_below(run, count) < run.weight(count) }
  }

  if count > 0 {
    carried_is_bounded(x, count - 1)
    weights_multiply(count - 1, 1)
  }
}

pub proof fn holds_its_piece(x: Wide, at: Int, count: Int) {
  claim every run: Run {
    if x.is_carried(run, count) {
      x.value_below(run, count) >= 0
        and (not (0 <= at < count)
          or x.value_at(run, at) * run.weight(at) <= x.value_below(run, count))
    }
  }

  if count > 0 { holds_its_piece(x, at, count - 1) }
}

pub proof fn zeros_add_no_bound(x: Wide, code: Routine, count: Int) {
  require count >= x.pieces.size
  claim x.bound_below(code, count) == x.bound_below(code, x.pieces.size)
}

pub proof fn leaves_room(code: Routine) {
  spec full = power(2, code.piece_bits)
  claim full >= 2
  claim if code.has_small_pieces() {
    full * full <= power(2, code.word_bits) and 2 * full <= power(2, code.word_bits)
  }

  big.exponents_add(2, code.piece_bits, code.piece_bits)
}

proof fn halves(code: Routine, bound: Int) {
  claim if bound >= 0 { 2 * (bound / power(2, code.piece_bits)) <= bound }
}

proof fn products_fit(code: Routine, factor: Word, factor_limit: Int, row: Wide, row_limit: Int) {
  claim if code.is_at_most(factor, factor_limit)
      and row.is_at_most(code, row_limit)
      and factor_limit * row_limit < power(2, code.word_bits) {
    can_multiply(code, factor, row)
  }
}

// The limit is the largest factor for `other`, so it's at least any piece that's a factor for it.
proof fn is_within_limit(code: Routine, x: Wide, other: Int, limit: Int) {
  require other >= 0, (limit + 1) * max(other, 1) >= power(2, code.word_bits)

  spec full = power(2, code.word_bits) - 1
  claim if x.is_at_most(code, full)
      and every piece in x.pieces { code.bound_of(piece) * other <= full } {
    x.is_at_most(code, limit)
  }
}
