import ./operation { Operation }

test "it holds what a plain list would, wherever it's cut and then added to" {
  count = each(1, block_size - 1, block_size, block_size + 1, 2 * block_size)
  var plain: List<Trees> = [Trees.new(3)], states = States.new(Trees.new(3))
  for key in 0..2 * block_size {
    plain.push(plain[key].after(Operation {
      verb: if key % 14 < 7 { :add } else { :remove },
      key: key % 7,
    }))

    states.push(plain[key + 1])
  }

  var cut = states.first_items(count)
  cut.push(Trees.new(4))
  expect List.filled_by(cut.size(), at => copy cut.at(at)) == plain[..count] + [Trees.new(4)]
  expect List.filled_by(states.size(), at => copy states.at(at)) == plain
}
