// A list of the trees' states that's quick to copy, since its copies share whole blocks of them.
import ./trees { Trees }

const block_size = 128

pub type States { blocks: List<Frozen<List<Trees>>> = [], rest: List<Trees> = [] }
  claim @rest.size < block_size and every block in @blocks { block.value.size == block_size }

pub fn States.new(take first: Trees) -> States {
  claim result.size() == 1 and result.at(0) == first

  States { rest: [first] }
}

pub fn States.size(self) -> Int { @blocks.size * block_size + @rest.size }

pub fn States.at(self, at: Size) -> read Trees {
  require at < @size()

  (block, place) = (at / block_size, at % block_size)
  if block < @blocks.size { @blocks[block].value[place] } else { @rest[place] }
}

pub fn States.push(edit self, take state: Trees) {
  claim @size() == (old self).size() + 1 and @at((old self).size()) == state
  claim every at in 0..(old self).size() { @at(at) == (old self).at(at) }

  if @rest.size + 1 < block_size {
    @rest.push(state)
  } else {
    @blocks.push(Frozen.of(replace(edit @rest, []) + [state]))
  }
}

pub fn States.first_items(self, count: Size) -> States {
  require count <= @size()
  claim result.size() == count and every at in 0..count { result.at(at) == @at(at) }

  (block, place) = (count / block_size, count % block_size)
  rest = if block < @blocks.size { @blocks[block].value[..place] } else { @rest[..place] }
  States { blocks: copy @blocks[..block], rest: copy rest }
}
