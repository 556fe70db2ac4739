// Decides when each use is counted, so that few large tallies are in memory at once. Any order
// gives the same answer, if each use waits until its body is complete.
import ./counts { Counts }
import ./graph { Graph, UseId }
import ./sharing { Assignment }
import ./uses { BlockId }

// The repeats that a walk from the whole test has yet to visit in each block, with the next one
// last.
pub type Walk { unvisited: List<Deque<UseId>> }

pub fn Walk.new(block_count: Size) -> Walk {
  Walk { unvisited: List.filled(block_count, Deque<UseId>()) }
}

// Takes a block's repeats in the order that they're written.
pub fn Walk.add_block(edit self, block: BlockId, assignment: Assignment, repeats: [UseId]) {
  // A pool is only counted by way of its owner's uses, so those have to lead to all of its repeats.
  entrance = if assignment.strategy is :pooled { assignment.owner } else { block }
  for id in reverse repeats { @unvisited[Int(entrance)].push_front(id) }
}

// Lists each use after all those that complete its body. Going depth first means that a tally is
// mostly used soon after it's made. A use is listed again for each other block that has it.
pub fn Walk.depth_first(take self, graph: Graph, whole_test: BlockId) -> List<UseId> {
  var visited = List<UseId>()
  var path: List<BlockId> = [whole_test]
  while path.last() is some(block) {
    id = @unvisited[Int(block)].last() else {
      _ = path.pop()
      continue
    }

    body = graph.use(id).body
    if @unvisited[Int(body)].is_empty() {
      visited.push(id)
      @unvisited[Int(block)].pop_back()
    } else {
      path.push(body)
    }
  }

  visited
}

// Counts the uses in this order, except that some go early so that a large tally can be dropped.
pub fn count_uses(order: [UseId], edit graph: Graph, edit counts: Counts) {
  var kept = Set<BlockId>()  // the blocks whose large tallies wait to be used again
  for id in order {
    count_if_pending(id, edit graph, edit counts, edit kept)
    keep_or_hand_on(graph.use(id).body, edit graph, edit counts, edit kept)
  }
}

// A complete block's tallies can wait for its other uses, or be added to their owners now and
// dropped. That may start a tally in each owner, so it's only done once as many blocks are waiting
// already. Then one sweep waits for a thousand days, but the days don't all wait to be played
// again.
fn keep_or_hand_on(
  block: BlockId,
  edit graph: Graph,
  edit counts: Counts,
  edit kept: Set<BlockId>,
) {
  var complete: List<BlockId> = [block]
  while complete.pop() is some(body) {
    if not counts.has_large_tally(body) { continue }

    if graph.pending(body).size > kept.size {
      kept.add(body)
      continue
    }

    for id in graph.pending(body).keys() {
      count_if_pending(id, edit graph, edit counts, edit kept)
      owner = graph.use(id).owner
      if graph.is_complete(owner) { complete.push(owner) }
    }
  }
}

// A use is no longer pending if it went early, or if sharing took its place.
fn count_if_pending(id: UseId, edit graph: Graph, edit counts: Counts, edit kept: Set<BlockId>) {
  require graph.is_complete(graph.use(id).body)

  copies = graph.take_copies(id) else return
  use = graph.use(id)
  is_last = graph.pending(use.body).is_empty()
  if is_last { kept.swap_remove(use.body) }

  counts.add_use(use, copies, graph.start(use.body), is_last)
}
