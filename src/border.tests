test "large totals have commas, and are shown whole or not at all" {
  totals = Totals { rotations: 1204, splits: 10_000, borrows: 1000, merges: 1 }
  expect fitted_totals(totals, :avl, 15) == "1,204 rotations"
  expect fitted_totals(totals, :avl, 14) == "R 1,204"
  expect fitted_totals(totals, :avl, 7) == "R 1,204"
  expect fitted_totals(totals, :avl, 6) is none
  expect fitted_totals(totals, :btree, 39) == "10,000 splits · 1,000 borrows · 1 merge"
  expect fitted_totals(totals, :btree, 38) == "S 10,000 · B 1,000 · M 1"
  expect fitted_totals(totals, :btree, 23) is none
}
