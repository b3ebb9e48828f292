// Lemmas about products of remainders.
part of modular

proof fn multiplies_residues(modulus: Modulus, x: Wide, y: Wide) {
  claim every run: Run {
    modulus.residue(x.value(run) * y.value(run))
      == modulus.residue(modulus.residue(x.value(run)) * modulus.residue(y.value(run)))
  } by {
    modulus.keeps_products(x.value(run), y.value(run))
  }
}

// If `total` is `base` to the power of the exponent's bits above `bit`, then squaring it, and
// multiplying by `base` for a 1, takes in that bit too.
proof fn takes_next_bit(modulus: Modulus, base: Wide, total: Wide, exponent: Int, bit: Int) {
  require exponent >= 0, bit >= 0

  spec done = exponent / big.power(2, bit + 1)
  spec next = exponent / big.power(2, bit)
  claim every run: Run {
    if modulus.residue(total.value(run)) == modulus.residue(big.power(base.value(run), done)) {
      modulus.residue(big.power(base.value(run), next))
        == if next % 2 == 0 {
          modulus.residue(total.value(run) * total.value(run))
        } else {
          modulus.residue(
            modulus.residue(total.value(run) * total.value(run)) * modulus.residue(base.value(run))
          )
        }
    }
  } by {
    big.exponents_add(base.value(run), done, done)
    modulus.keeps_products(big.power(base.value(run), done), big.power(base.value(run), done))
    modulus.keeps_products(big.power(base.value(run), done + done), base.value(run))
  }
}
