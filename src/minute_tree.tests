import ./samples { between }

type Small = Int where -20 <= it <= 20
type Slot = Int where 0 <= it <= 2
type Step = add(Slot, Small, Small) | remove(Slot, Small, Small) | union(Slot, Slot)

fn minutes_in(spans: [Span]) -> Set<Int> {
  Set.of(spans.flat_map(span => List.filled_by(span.end - span.start, at => span.start + at)))
}

test "trees have the minutes that plain sets do" (steps: List<Step>) {
  var trees = List.filled(3, MinuteTree.of([])), sets = List.filled(3, Set<Int>())
  for step in steps {
    match step {
      :add(slot, a, b) => {
        trees[slot].add(between(a, b))
        sets[slot].add_all(minutes_in([between(a, b)]))
      }
      :remove(slot, a, b) => {
        trees[slot].remove(between(a, b))
        sets[slot] = sets[slot].difference(minutes_in([between(a, b)]))
      }
      :union(slot, other) => {
        moved_tree = replace(edit trees[other], MinuteTree.of([]))
        moved_set = replace(edit sets[other], Set())
        trees[slot] = trees[slot].union(moved_tree)
        sets[slot] = sets[slot].union(moved_set)
      }
    }
  }

  expect trees.map(tree => minutes_in(tree.to_set().spans)) == sets
}

test "one minute can be taken out of all time" {
  var tree = MinuteTree.of([all_time])
  tree.remove(between(7, 8))
  expect tree.to_set().spans == [between(all_time.start, 7), between(8, all_time.end)]
}
