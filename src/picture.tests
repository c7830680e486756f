import ./operation { Operation }
import ./trees { Trees }

fn grown(keys: [Int]) -> Trees {
  var trees = Trees.new(3)
  for key in keys { trees = trees.after(Operation { verb: :add, key }) }
  trees
}

fn drawn(tree: Branch, size: (Int, Int)) -> Text {
  var frame = Frame.new(size)
  draw(edit frame, tree)
  frame.text().trim_end()
}

test "an AVL tree shows its balance factors, and which side an only child is on" {
  expect drawn(:avl(grown([5, 2, 8, 1, 9, 3, 4]).avl), (16, 8)) == """
           5⁻¹
        ┌──┴──┐
        2⁺¹   8⁺¹
      ┌─┴─┐   └─┐
      1   3⁺¹   9
          └─┐
            4
    """
}

test "a B-tree shows each node's keys in brackets" {
  expect drawn(:btree(grown([1, 2, 3, 4, 5, 6]).btree), (20, 8)) == """
          [2 4]
      ┌─────┼──────┐
     [1]   [3]   [5 6]
    """
}

test "no key hides another" (keys: List<Int>) {
  trees = grown(keys.first_items(40))
  text = drawn(each<Branch>(:avl(trees.avl), :btree(trees.btree)), (1200, 16))
  words = text.replace("[", " ").replace("]", " ").replace("⁺", " ").replace("⁻", " ").words()
  expect words.filter_map(word => word.to_int()).sorted()
    == Set.of(keys.first_items(40)).keys().sorted()
}
