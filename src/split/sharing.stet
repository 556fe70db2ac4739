// Decides which blocks share their tallies. Repeats in such blocks have the same owner, so those
// that play the same lines become copies of one use, whatever braces are around them.
import big { Nat }
import ./graph { Graph }
import ./uses { BlockId, Use }

const one = Nat.from_u64(1)

// A shared block's plays multiply each of its items, and then those of every block inside it. With
// many digits, that slows each sum, so it's quicker to multiply the block's finished tallies. The
// exact size only affects speed.
const max_bits_of_plays = 128

pub type Strategy =
  | alone    // The block owns its tallies.
  | inlined  // Its plays are all alike, so its items count as part of the block around it.
  | pooled   // It shares with the blocks that have the same uses, or a multiple of them.

// A block's items are counted `plays` times in the tallies of `owner`.
pub data Assignment { strategy: Strategy, owner: BlockId, plays: Nat }

// The owner of each pool, by its uses and their copies. Those uses all give 0 as their body.
pub type Pools { owners: Map<List<(Use, Nat)>, BlockId> = Map() }

pub fn Pools.new() -> Pools { Pools {} }

// Gives a block its owner, and takes the copies that `plays` stands for out of the graph. All of
// the block's uses have to be in the graph, and still pending.
pub fn assign_owner(block: BlockId, edit graph: Graph, edit pools: Pools) -> Assignment {
  match choose_strategy(block, graph) {
    :alone => Assignment { strategy: :alone, owner: block, plays: one }
    :inlined => inline_block(block, edit graph)
    :pooled => pools.join(block, edit graph)
  }
}

fn choose_strategy(block: BlockId, graph: Graph) -> Strategy {
  pending = graph.pending(block)
  if pending.is_empty() { return :alone }  // This is the whole test.

  // The shared plays would be a factor of every use's copies, so the first use is enough to bound
  // them.
  if pending.value_at(0).bit_length() > max_bits_of_plays { return :alone }

  if pending.size == 1 and not graph.use(pending.key_at(0)).is_ramp() { :inlined } else { :pooled }
}

// The block's items take the place of its one use.
fn inline_block(block: BlockId, edit graph: Graph) -> Assignment {
  id = graph.pending(block).key_at(0)
  plays = graph.take_copies(id) else panic("the use is pending")
  Assignment { strategy: :inlined, owner: graph.use(id).owner, plays }
}

// The first block to join a pool is its owner, and that block's uses stand for the others' too.
fn Pools.join(edit self, block: BlockId, edit graph: Graph) -> Assignment {
  plays = graph.take_common_factor(block)
  key = graph.pending(block).map((id, copies) => (Use { ..graph.use(id), body: 0 }, copies))
  owner = @owners.get_or_insert(key, block)
  if owner != block {
    for id in graph.pending(block).keys() { _ = graph.take_copies(id) }
  }

  Assignment { strategy: :pooled, owner, plays }
}
