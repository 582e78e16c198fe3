// Facts about lists that the proofs share. None of this is compiled.

// This is how a proof knows that a walk through a table gives just the rows that a claim picks out.
pub proof fn same_rows<K: Exact, V: Exact>(walked: [(K, V)], picked: [(K, V)]) {
  require walked.all_distinct(row => row.0), picked.all_distinct(row => row.0)
  require every row in walked { picked.has(row) }, every row in picked { walked.has(row) }
  claim is_permutation(walked, picked)
}

// The same for the keys that begin with `first`, which a walk also gives in the same order.
pub proof fn same_keys(walked: [(Text, Text)], keys: [(Text, Text)], first: Str) {
  require every i, key in walked {
    every j in 0..i { walked[j] < key }
  }

  require every i, key in keys {
    every j in 0..i { keys[j] < key }
  }

  require every key in walked { keys.has(key) and key.0 == first }
  require every key in keys {
    if key.0 == first { walked.has(key) }
  }

  claim identical(walked, keys.filter(key => key.0 == first))

  picked = keys.filter(key => key.0 == first)
  prove walked.all_distinct(key => key) and keys.all_distinct(key => key)
  prove picked.all_distinct(key => key)
  prove is_permutation(walked, picked)
  permutation_sorted(walked, picked, (a, b) => a < b)
}
