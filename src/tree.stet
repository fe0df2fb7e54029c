// Decides whether the joints connect the parts into one tree. Parts are numbered from 0.

pub data Edge { parent: Size, child: Size }

// `depths` has each part's number of joints from the base.
pub data Tree { base: Size, depths: List<Int> }

// The spec's rule: every part except the base has exactly one parent, with no loops. There's no
// loop exactly when the parts can be given `ranks` that rise from each parent to its child.
pub spec fn is_tree(part_count: Int, edges: [Edge], base: Int, ranks: [Int]) -> Bool {
  has_one_parent_each(part_count, edges, base)
    and ranks.size == part_count
    and every edge in edges {
      edge.parent < part_count
        and edge.child < part_count
        and ranks[edge.parent] < ranks[edge.child]
    }
}

spec fn has_one_parent_each(part_count: Int, edges: [Edge], base: Int) -> Bool {
  0 <= base < part_count and every part in 0..part_count {
    edges.count(edge => edge.child == part) == if part == base { 0 } else { 1 }
  }
}

pub fn build(part_count: Size, edges: [Edge]) -> Tree? {
  require edges.all(edge => edge.parent < part_count and edge.child < part_count)

  // Only a tree is accepted, and every tree is.
  claim if result is some(tree) { is_tree(part_count, edges, tree.base, tree.depths) }
  claim every base: Int {
    every ranks: [Int] {
      if is_tree(part_count, edges, base, ranks) { result is not none }
    }
  }

  var parents = List<Size?>.filled(part_count, none)
  for at, edge in edges {
    invariant every part in 0..part_count {
      edges[..at].count(each => each.child == part) == if parents[part] is none { 0 } else { 1 }
    }

    invariant every each in edges[..at] { parents[each.child] == each.parent }

    if parents[edge.child] is not none {
      prove edges.count(each => each.child == edge.child) >= 2
      return none
    }

    parents[edge.child] = edge.parent
  }

  base = try parents.find_where(parent => parent is none)
  if parents.find_last_where(parent => parent is none) != base { return none }

  Tree { base, depths: try depths_of(parents) }
}

spec fn rises(parents: [Size?], ranks: [Int]) -> Bool {
  ranks.size == parents.size and every part in 0..parents.size {
    if parents[part] is some(parent) { parent < ranks.size and ranks[parent] < ranks[part] }
  }
}

const unvisited = -1
const climbing = -2

// Climbs from each part to one whose depth is known, and numbers the parts on the way back down.
// Returns none if a climb meets its own path.
fn depths_of(parents: [Size?]) -> List<Int>? {
  proved require every parent in parents {
    if parent is some(part) { part < parents.size }
  }

  claim if result is some(depths) { rises(parents, depths) }
  claim every ranks: [Int] {
    if rises(parents, ranks) { result is not none }
  }

  var depths = parents.map(parent => if parent is none { 0 } else { unvisited })
  for start in 0..parents.size {
    // Each known depth is one more than the parent's, so in the end the depths are the ranks.
    invariant known_depths_are_right(parents, depths)

    var path = List<Size>(), part: Size = start
    while depths[part] < 0 {
      invariant leads_up(parents, path, start, part)

      // Ranks fall at each step, so where there are ranks, a climb can't meet its own path.
      invariant every ranks: [Int] {
        if rises(parents, ranks) {
          every below in path { ranks[part] < ranks[below] }
        }
      }

      if depths[part] == climbing { return none }
      depths[part] = climbing
      path.push(part)
      part = parents[part] else panic("a part with no parent has a depth")
    }

    for at, below in reverse path {
      invariant part < parents.size
        and known_depths_are_right(parents, depths)
        and depths[part] >= 0
      invariant every done in 0..start { depths[done] >= 0 }
      invariant leads_up(parents, path[..at], start, part)
      invariant every each in 0..parents.size {
        if depths[each] == climbing { path[..at].has(each) }
      }

      depths[below] = depths[part] + 1
      part = below
    }
  }

  depths
}

spec fn known_depths_are_right(parents: [Size?], depths: [Int]) -> Bool {
  depths.size == parents.size and every part in 0..parents.size {
    if parents[part] is some(parent) {
      parent < parents.size
        and if depths[part] >= 0 { depths[parent] >= 0 and depths[part] == depths[parent] + 1 }
    } else {
      depths[part] == 0
    }
  }
}

// Whether `path` goes from `start` through each part's parent, and stops just below `top`.
spec fn leads_up(parents: [Size?], path: [Size], start: Int, top: Int) -> Bool {
  (path.first() else top) == start and every at in 0..path.size {
    path[at] < parents.size
      and parents[path[at]] is some(parent)
      and parent == (path.get(at + 1) else top)
  }
}
