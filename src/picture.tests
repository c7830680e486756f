import random
import ./avl_story
import ./branch { Branch }
import ./btree_story
import ./plain { OfferedOrder, Zeros, grown }
import ./reader

fn drawn(tree: Branch, size: (Int, Int), focus: Route = []) -> Text {
  var frame = Frame.new(size)
  draw(edit frame, Still { tree, mood: :settled, focus, headline: "", sentence: "" })
  frame.text().trim_end()
}

test "an AVL tree shows its balance factors, and which side an only child is on" {
  expect drawn(:avl(grown([5, 2, 8, 1, 9, 3, 4]).avl), (16, 8)) == """
           5⁻¹
        ┌──┴──┐
        2⁺¹   8⁺¹
      ┌─┴─┐   └─┐
      1   3⁺¹   9
          └─┐
            4
    """
}

test "a B-tree shows each node's keys in brackets" {
  expect drawn(:btree(grown([1, 2, 3, 4, 5, 6]).btree), (20, 8)) == """
          [2 4]
      ┌─────┼──────┐
     [1]   [3]   [5 6]
    """
}

// Draws a still, and reads it back. Returns the picture.
fn checked(still: Still, size: (Int, Int)) -> Text {
  var frame = Frame.new(size)
  draw(edit frame, still)
  reader.expect_picture(reader.cells_of(frame), still)
  frame.text()
}

test "no key hides another, and each hangs from its own parent" (keys: List<Int>) {
  trees = grown(keys.first_items(40))
  tree = each<Branch>(:avl(trees.avl), :btree(trees.btree))
  text = checked(Still { tree, mood: :settled, focus: [], headline: "", sentence: "" }, (1200, 16))
  words = text.replace("[", " ").replace("]", " ").replace("⁺", " ").replace("⁻", " ").words()
  expect words.filter_map(word => word.to_int()).sorted()
    == Set.of(keys.first_items(40)).keys().sorted()
}

test "far branches fold away, and so do the top levels if they have to" {
  tree = Branch.avl(grown(List.filled_by(63, i => i + 1)).avl)
  expect drawn(tree, (22, 8), focus: [0, 1, 1, 0, 1]) == """
              ⋮ 48 more
             24
         ┌────┴────┐
        20        28
       ┌─┴─┐   ┌───┴───┐
      18  △3  26      30
     ┌─┴─┐   ┌─┴─┐   ┌─┴─┐
    17  19  25  27  29  31
    """
}

test "the focus is in view in the smallest frame that can hold it" {
  tree = Branch.btree(grown(List.filled_by(31, i => i + 100)).btree)
  expect drawn(tree, (5, 1), focus: [1, 0]) == "[119]"
}

test "a node that's wider than the frame is wrapped" {
  tree = Branch.btree(grown([1, 2, 3, 4, 5].map(key => key * 100_000_000)).btree)
  expect drawn(tree, (14, 5)) == """
      [200000000
      400000000]
      ┌────┼────┐
     △1   △1   △1
    """
}

// Returns the pictures that it checked.
fn check_pictures(seed: u8, order: OfferedOrder, zeros: Zeros = 0) -> Text {
  var rng = random.new(seed), pictures = ""
  for films in plain.filmed(plain.lengthened(plain.rise_and_fall(edit rng, 40), zeros), order) {
    for played in 0..=films.scene_count() {
      size = (rng.between(28, 80), rng.between(1, 14))
      pictures.add(checked(avl_story.still_at(films.avl, films.operation, played), size))
      pictures.add(checked(btree_story.still_at(films.btree, films.operation, played), size))
    }
  }

  pictures
}

test "every line, count, balance factor and highlight is true of the tree" (
  seed: u8,
  order: OfferedOrder,
  zeros: Zeros,
) {
  _ = check_pictures(seed, order, zeros)
}

test "that check meets every symbol" {
  pictures = check_pictures(0, 3) + check_pictures(0, 6) + check_pictures(0, 6, zeros: 17)
  expect ["⁻²", "⁻¹", "⁺¹", "⁺²", "○", "[ ]", "△", "⋮", "│", "┼", "┬", "┘", "└", "…"].all(
    symbol => pictures.contains(symbol)
  )
}

test "no count of folded keys is cut off, however many branches a node has" {
  trees = grown(List.filled_by(1600, key => key), order: 6)
  still = Still {
    tree: :btree(trees.btree),
    mood: :searching,
    focus: [],
    headline: "",
    sentence: "",
  }

  for columns in 22..40 { _ = checked(still, (columns, 5)) }
  expect drawn(still.tree, (24, 3)) == """
    [255 511 767 1023 1279]
               │
             △1595
    """
}
