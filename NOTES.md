# Notes

## Open questions
- SPEC.md doesn't say what a key is. Here it's a whole number of 64 bits, which may be negative.
- Textbooks differ on B-trees, and SPEC.md doesn't choose. Here the *order* is the most children
  that a node may have, and repairs go from the bottom up, after the key is added or removed. So a
  node really is too full or too empty when it's highlighted. (CLRS repairs on the way down.)

## Rules that must always hold
1. After each completed operation, both trees hold exactly the keys that I've added and not removed
   since, in sorted order.
2. After each completed operation, both trees meet their balance conditions.
3. The repair named on screen is the one performed, and nothing else changes in that step.
4. A node that's highlighted as out of balance, too full or too empty really is, and I can see it
   however much of the tree is folded away.
5. Deleting an absent key changes nothing. Nor does a search, or adding a key that's there.
6. When I change an earlier operation, I get the trees that I'd have had if I'd typed it that way
   the first time.
