// A fact about lists that the proofs share. None of this is compiled.

// This is how a proof knows that a walk through a table gives just the rows that a claim picks out.
pub proof fn same_rows<K: Exact, V: Exact>(walked: [(K, V)], picked: [(K, V)]) {
  require walked.all_distinct(row => row.0), picked.all_distinct(row => row.0)
  require every row in walked { picked.has(row) }, every row in picked { walked.has(row) }
  claim is_permutation(walked, picked)
}
