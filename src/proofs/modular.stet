// Lemmas about products of remainders.
part of modular

proof fn multiplies_residues(modulus: Modulus, x: Wide, y: Wide) {
  claim every run: Run {
    modulus.residue(x.value(run) * y.value(run))
      == modulus.residue(modulus.residue(x.value(run)) * modulus.residue(y.value(run)))
  } by {
    modulus.keeps_products(x.value(run), y.value(run))
  }
}

// If `total` is `base` to the power of the exponent's bits above `bit`, then squaring it, and
// multiplying by `base` for a 1, takes in that bit too.
proof fn takes_next_bit(modulus: Modulus, base: Wide, total: Wide, exponent: Int, bit: Int) {
  require exponent >= 0, bit >= 0

  spec done = exponent / big.power(2, bit + 1)
  spec next = exponent / big.power(2, bit)
  claim every run: Run {
    if modulus.residue(total.value(run)) == modulus.residue(big.power(base.value(run), done)) {
      modulus.residue(big.power(base.value(run), next))
        == if next % 2 == 0 {
          modulus.residue(total.value(run) * total.value(run))
        } else {
          modulus.residue(
            modulus.residue(total.value(run) * total.value(run)) * modulus.residue(base.value(run))
          )
        }
    }
  } by {
    big.exponents_add(base.value(run), done, done)
    modulus.keeps_products(big.power(base.value(run), done), big.power(base.value(run), done))
    modulus.keeps_products(big.power(base.value(run), done + done), base.value(run))
  }
}

proof fn columns_grow(code: Routine, x: Wide, y: Wide, column: Int, fewer: Int, more: Int) {
  require fewer <= more
  claim column_bound(code, x, y, column, fewer) <= column_bound(code, x, y, column, more)
}

proof fn columns_hold_products(code: Routine, x: Wide, y: Wide) {
  claim every i, a in x.pieces {
    every j, b in y.pieces {
      code.bound_of(a) * code.bound_of(b) <= column_bound(code, x, y, i + j, x.pieces.size)
    }
  } by {
    columns_grow(code, x, y, i + j, i + 1, x.pieces.size)
  }
}

proof fn constant_is_its_bound(code: Routine, x: Wide, count: Int) {
  require every piece in x.pieces { piece is :constant(_) }
  claim every run: Run {
    if run.piece_bits == code.piece_bits { x.value_below(run, count) == x.bound_below(code, count) }
  }

  if count > 0 { constant_is_its_bound(code, x, count - 1) }
}

// If x * y is a * b with one factor negated, then negating it gives a * b.
proof fn negates_product(modulus: Modulus, a: Wide, b: Wide, x: Wide, y: Wide, product: Wide) {
  claim every run: Run {
    if modulus.residue(product.value(run)) == modulus.residue(x.value(run) * y.value(run))
        and ((are_opposite(run, modulus, x, a) and y == b)
          or (x == a and are_opposite(run, modulus, y, b))) {
      modulus.residue(-product.value(run)) == modulus.residue(a.value(run) * b.value(run))
    }
  } by {
    modulus.reduces_weight(0, b.value(run), -a.value(run))
    modulus.reduces_weight(0, a.value(run), -b.value(run))
    modulus.keeps_sums(0, product.value(run))
    modulus.keeps_sums(0, -(a.value(run) * b.value(run)))
  }
}
