// The order in which samples' parts get further pieces.

// A part that's waiting, with the number of pieces that it has so far.
internal data Turn { index: Int, weight: Int, pieces: Int } where weight >= 1

// The most weight per piece goes first, and the earlier part on a tie.
fn goes_first(a: Turn, b: Turn) -> Bool {
  (a_load, b_load) = (i128(a.weight) * b.pieces, i128(b.weight) * a.pieces)
  a_load > b_load or a_load == b_load and a.index < b.index
}

// A priority queue. Parts of equal weight arrive in the order that they leave, so a turn that can
// go at the back of the line doesn't pay for the heap.
internal type Queue { line: Deque<Turn>, others: Heap<Turn> }

internal spec fn Queue.turns(self) -> [Turn] { @line.items() + @others.items() }

internal fn Queue.new() -> Queue {
  claim result.turns().size == 0

  Queue { line: Deque(), others: Heap() }
}

internal fn Queue.push(edit self, turn: Turn) {
  claim is_permutation(@turns(), (old self).turns() + [turn])

  if @line.last() is some(last) and goes_first(turn, last) {
    @others.push(turn, goes_first)
  } else {
    @line.push_back(turn)
  }
}

internal fn Queue.pop(edit self) -> Turn? {
  claim if result is some(turn) { is_permutation(@turns() + [turn], (old self).turns()) }
  claim if result is none { (old self).turns().size == 0 }

  other = @others.peek() else return @line.pop_front()
  if @line.first() is some(first) and goes_first(first, other) { return @line.pop_front() }
  @others.pop(goes_first)
}
