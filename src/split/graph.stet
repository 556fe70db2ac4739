// The blocks that a split has found to be played, and the uses between them. Equal uses are kept as
// copies of one, which is how runs come to be counted together.
//
// A use is pending from when it's added until its copies are taken to be counted.
import big { Nat }
import ./uses { BlockId, Point, Use }

// A use's position in `Graph.ids`.
pub type UseId = distinct Int

pub type Graph { ids: Map<Use, UseId> = Map(), nodes: Map<BlockId, Node> }

type Node {
  start: Point,
  pending: Map<UseId, Nat> = Map(),  // the copies of each pending use whose body this is
  awaited: Size = 0,                 // the number of pending uses whose owner this is
}

pub fn Graph.new(whole_test: BlockId, start: Point) -> Graph {
  Graph { nodes: Map.of_pairs([(whole_test, Node { start })]) }
}

pub fn Graph.use(self, id: UseId) -> read Use { @ids.key_at(Int(id)) }

pub fn Graph.is_played(self, block: BlockId) -> Bool { @nodes.has(block) }

// Returns the start of the play that's tallied, which is that of the block's first use.
pub fn Graph.start(self, block: BlockId) -> read Point { @nodes[block].start }

// Returns the uses that still need this block's frames, with their copies.
pub fn Graph.pending(self, body: BlockId) -> read Map<UseId, Nat> { @nodes[body].pending }

// Whether every use that belongs in a block's tallies has been counted.
pub fn Graph.is_complete(self, owner: BlockId) -> Bool { @nodes[owner].awaited == 0 }

pub fn Graph.add(edit self, use: Use, take copies: Nat) -> UseId {
  id = @ids.get_or_insert(use, UseId(@ids.size))
  edit body = @nodes.get_or_insert_by(use.body, () => Node { start: use.first_pass })
  if edit body.pending.get(id) is some(total) {
    total = total.add(copies)
  } else {
    body.pending[id] = copies
    body.start.add_starts(use)
    @nodes[use.owner].awaited += 1
  }

  id
}

// Returns a use's copies for the caller to count, or none if they've been taken already.
pub fn Graph.take_copies(edit self, id: UseId) -> Nat? {
  use = @ids.key_at(Int(id))
  copies = try @nodes[use.body].pending.swap_remove(id)
  @nodes[use.owner].awaited -= 1
  copies
}

// Divides the copies of a block's uses by their greatest common factor, and returns that.
pub fn Graph.take_common_factor(edit self, body: BlockId) -> Nat {
  edit pending = @nodes[body].pending
  var factor = Nat.zero()
  for _, copies in pending { factor = factor.gcd(copies) }
  for _, edit copies in pending {
    copies = copies.div_rem(factor)?.quotient else panic("a use has a copy")
  }

  factor
}
