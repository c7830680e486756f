import ./branch { Branch }
import ./operation { Operation }
import ./trees { Trees }

fn grown(keys: [Int]) -> Trees {
  var trees = Trees.new(3)
  for key in keys { trees = trees.after(Operation { verb: :add, key }) }
  trees
}

fn drawn(tree: Branch, size: (Int, Int), focus: Route = []) -> Text {
  var frame = Frame.new(size)
  draw(edit frame, Still { tree, mood: :settled, focus, headline: "", sentence: "" })
  frame.text().trim_end()
}

test "an AVL tree shows its balance factors, and which side an only child is on" {
  expect drawn(:avl(grown([5, 2, 8, 1, 9, 3, 4]).avl), (16, 8)) == """
           5⁻¹
        ┌──┴──┐
        2⁺¹   8⁺¹
      ┌─┴─┐   └─┐
      1   3⁺¹   9
          └─┐
            4
    """
}

test "a B-tree shows each node's keys in brackets" {
  expect drawn(:btree(grown([1, 2, 3, 4, 5, 6]).btree), (20, 8)) == """
          [2 4]
      ┌─────┼──────┐
     [1]   [3]   [5 6]
    """
}

test "no key hides another" (keys: List<Int>) {
  trees = grown(keys.first_items(40))
  text = drawn(each<Branch>(:avl(trees.avl), :btree(trees.btree)), (1200, 16))
  words = text.replace("[", " ").replace("]", " ").replace("⁺", " ").replace("⁻", " ").words()
  expect words.filter_map(word => word.to_int()).sorted()
    == Set.of(keys.first_items(40)).keys().sorted()
}

test "far branches fold away, and so do the top levels if they have to" {
  tree = Branch.avl(grown(List.filled_by(63, i => i + 1)).avl)
  expect drawn(tree, (22, 8), focus: [0, 1, 1, 0, 1]) == """
              ⋮ 48 more
             24
         ┌────┴────┐
        20        28
       ┌─┴─┐   ┌───┴───┐
      18  △3  26      30
     ┌─┴─┐   ┌─┴─┐   ┌─┴─┐
    17  19  25  27  29  31
    """
}

test "the focus is in view in the smallest frame that can hold it" {
  tree = Branch.btree(grown(List.filled_by(31, i => i + 100)).btree)
  expect drawn(tree, (5, 1), focus: [1, 0]) == "[119]"
}
