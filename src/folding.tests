import random
import ./plain
import ./trees { Trees }

// Trees of this many keys, which were added in a scrambled order.
fn scrambled(count: Int) -> Trees { plain.grown(List.filled_by(count, at => at * 389 % 1009)) }

fn all_sprigs(sprig: Sprig) -> List<Sprig> {
  [sprig] + sprig.children.flat_map(child => all_sprigs(child))
}

// Counts the keys that can be read, and those that the labels of folded branches stand for.
fn keys_accounted_for(sprig: Sprig) -> Int {
  all_sprigs(sprig).sum(part => match part.label.strip_prefix("△") {
    some(count) => count.to_int() else panic("a folded branch has no count")
    none => part.label.words().count()
  })
}

test "a tree that fits isn't folded" {
  tree = Branch.avl(scrambled(15).avl)
  expect fold(tree, [[]], 70, 12).folded_routes().is_empty()
}

test "a large tree fits, shows the wanted node and loses no key" (seed: u8) {
  var rng = random.new(seed)
  trees = scrambled(rng.between(1, 300))
  tree = each<Branch>(:avl(trees.avl), :btree(trees.btree))
  (columns, rows) = (rng.between(20, 60), rng.between(4, 20))
  var route = Route()
  while rng.below(8) > 0 {
    children = tree.at(route).children()
    at = rng.below(children.size)
    if children[at].is_empty() { break }
    route.push(at)
  }

  var sprig = fold(tree, [route], columns, rows)
  extent = sprig.arrange(gap: 1)
  expect extent.span.width() <= columns and extent.rows <= rows
  expect all_sprigs(sprig).any(part => part.route == route and part.label == tree.at(route).label())
  expect keys_accounted_for(sprig) == tree.at(sprig.route).key_count()
}

test "an empty place is shown if it's wanted" {
  sprig = fold(:avl(scrambled(1).avl), [[1]], 20, 5)
  expect sprig.children.map(child => child.label) == ["○"]
}

test "a far partner gives way, so that the first wanted node's surroundings can be seen" {
  var sprig = fold(:avl(scrambled(200).avl), [[], [1, 0, 0, 0, 0]], 30, 5)
  expect fits(edit sprig, 30, 5) and sprig.children.all(child => not child.is_folded)
}
