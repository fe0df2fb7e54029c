// The rule in other words: there's one joint fewer than there are parts, and some part reaches all
// the others.
fn is_plainly_a_tree(part_count: Int, edges: [Edge]) -> Bool {
  if edges.size != part_count - 1 { return false }
  for base in 0..part_count {
    var reached = Set<Int>.of([base])
    for _ in edges {
      for edge in edges {
        if reached.has(edge.parent) { reached.add(edge.child) }
      }
    }

    if reached.size == part_count { return true }
  }

  false
}

test "every way to put up to four joints between four parts" {
  for joint_count in 0..=4 {
    for choice in 0..16.pow(joint_count) {
      edges = List.filled_by(joint_count, at => {
        pair = choice / 16.pow(at) % 16
        Edge { parent: pair / 4, child: pair % 4 }
      })

      expect (build(4, edges) is not none) == is_plainly_a_tree(4, edges)
    }
  }
}

test "depths count joints from the base, in whatever order they're given" {
  edges = [Edge { parent: 1, child: 0 }, Edge { parent: 2, child: 3 }, Edge { parent: 2, child: 1 }]
  expect build(4, edges) == Tree { base: 2, depths: [2, 1, 0, 1] }
}

expect build(1, []) == Tree { base: 0, depths: [0] }
expect build(0, []) is none
