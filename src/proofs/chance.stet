// Why scrambling two different numbers never gives the same bits.
part of chance

// SplitMix64 alternates two kinds of step, and each of them can be undone.
proof fn mix_is_one_to_one(a: u64, b: u64) {
  claim if splitmix.mix(a) == splitmix.mix(b) { a == b }

  (first_factor, second_factor): (u64, u64) = (0xbf58_476d_1ce4_e5b9, 0x94d0_49bb_1331_11eb)
  (a1, b1) = (a ^ (a >> 30), b ^ (b >> 30))
  (a2, b2) = (a1 *% first_factor, b1 *% first_factor)
  (a3, b3) = (a2 ^ (a2 >> 27), b2 ^ (b2 >> 27))
  folds_are_one_to_one(a, b)
  odd_factor_is_one_to_one(a1, b1, first_factor, 0x96de_1b17_3f11_9089)
  folds_are_one_to_one(a2, b2)
  odd_factor_is_one_to_one(a3, b3, second_factor, 0x3196_42b2_d24d_8ec3)
  folds_are_one_to_one(a3 *% second_factor, b3 *% second_factor)
}

proof fn folds_are_one_to_one(a: u64, b: u64) {
  claim if a ^ (a >> 30) == b ^ (b >> 30) { a == b }
  claim if a ^ (a >> 27) == b ^ (b >> 27) { a == b }
  claim if a ^ (a >> 31) == b ^ (b >> 31) { a == b }

  folds_can_be_undone(a)
  folds_can_be_undone(b)
}

proof fn folds_can_be_undone(n: u64) {
  claim (n ^ (n >> 30)) ^ ((n ^ (n >> 30)) >> 30) ^ ((n ^ (n >> 30)) >> 60) == n
  claim (n ^ (n >> 27)) ^ ((n ^ (n >> 27)) >> 27) ^ ((n ^ (n >> 27)) >> 54) == n
  claim (n ^ (n >> 31)) ^ ((n ^ (n >> 31)) >> 31) ^ ((n ^ (n >> 31)) >> 62) == n
}

proof fn odd_factor_is_one_to_one(a: u64, b: u64, factor: u64, inverse: u64) {
  require factor *% inverse == 1

  claim if a *% factor == b *% factor { a == b }

  inverse_undoes(a, factor, inverse)
  inverse_undoes(b, factor, inverse)
}

proof fn inverse_undoes(n: u64, factor: u64, inverse: u64) {
  require factor *% inverse == 1

  claim (n *% factor) *% inverse == n

  word = 1 << 64
  product_wraps = n * factor / word
  inverse_wraps = factor * inverse / word
  prove n *% factor == n * factor - product_wraps * word
  prove (n *% factor) * inverse == n + (n * inverse_wraps - product_wraps * inverse) * word
}
