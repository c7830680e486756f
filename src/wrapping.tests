test "a label breaks between keys, and says when some are left out" {
  (columns, rows, expected) = each<(Int, Int, Text)>(
    (18, 1, "[100 200 -300 400]"),
    (17, 2, "[100 200 -300|400]"),
    (8, 3, "[100 200|-300|400]"),
    (8, 2, "[100 200|-300 …]"),
    (16, 1, "[100 200 -300 …]"),
    (15, 1, "[100 200 …]"),
    (3, 4, "[1…|200|-3…|40…"),
  )
  expect wrap("[100 200 -300 400]", columns, rows).join("|") == expected
}

test "a line loses its first keys, and says so" {
  (columns, expected) = each<(Int, Text)>(
    (12, "100 200 -300"),
    (11, "… 200 -300"),
    (9, "… -300"),
    (6, "… -300"),
    (4, "…300"),
  )
  expect last_keys("100 200 -300", columns) == expected
}
