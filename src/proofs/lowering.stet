// Lemmas which show that a number can stand in for a node that has the same remainder.
part of lowering

proof fn combines_residues(source: Formulas, x: Wide, y: Wide, a: Int, b: Int) {
  spec m = source.modulus
  claim every run: Run {
    if m.residue(x.value(run)) == m.residue(source.exact(run, a))
        and m.residue(y.value(run)) == m.residue(source.exact(run, b)) {
      m.residue(x.value(run) + y.value(run))
          == m.residue(source.exact(run, a) + source.exact(run, b))
        and m.residue(x.value(run) - y.value(run))
          == m.residue(source.exact(run, a) - source.exact(run, b))
        and m.residue(x.value(run) * y.value(run))
          == m.residue(source.exact(run, a) * source.exact(run, b))
    }
  } by {
    m.keeps_sums(x.value(run), y.value(run))
    m.keeps_sums(source.exact(run, a), source.exact(run, b))
    m.keeps_products(x.value(run), y.value(run))
  }
}

proof fn adds_negation(m: Modulus, negated: Wide, x: Wide, y: Wide) {
  claim every run: Run {
    if m.residue(negated.value(run)) == m.residue(-y.value(run)) {
      m.residue(negated.value(run) + x.value(run)) == m.residue(x.value(run) - y.value(run))
    }
  } by {
    m.keeps_sums(negated.value(run), x.value(run))
    m.keeps_sums(-y.value(run), x.value(run))
  }
}

proof fn raises_residue(source: Formulas, x: Wide, node: Int, exponent: Int) {
  spec m = source.modulus
  claim every run: Run {
    if m.residue(x.value(run)) == m.residue(source.exact(run, node)) {
      m.residue(big.power(x.value(run), exponent))
        == m.residue(big.power(source.exact(run, node), exponent))
    }
  } by {
    m.keeps_powers(x.value(run), source.exact(run, node), exponent)
  }
}
