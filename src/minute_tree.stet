// A set of minutes that's cheap to change. A MinuteSet would be rebuilt for each merge and each
// correction, which is too slow when a large incident has thousands of them.
import ./spans { MinuteSet, Span, covers }

// Spans wait in `added` until something is removed, so most sets never grow a tree.
pub type MinuteTree { root: Node, added: List<Span> }

pub spec fn MinuteTree.has(self, minute: Int) -> Bool {
  opaque

  (all_time.has(minute) and @root.has(all_time, minute)) or covers(@added, minute)
}

pub fn MinuteTree.of(take spans: List<Span>) -> MinuteTree {
  claim every minute: Int { result.has(minute) == covers(spans, minute) }

  MinuteTree { root: :uniform(false), added: spans }
}

pub fn MinuteTree.add(edit self, span: Span) {
  claim every minute: Int { @has(minute) == ((old self).has(minute) or span.has(minute)) }

  @added.push(span)
}

pub fn MinuteTree.remove(edit self, span: Span) {
  claim every minute: Int {
    @has(minute) == ((old self).has(minute) and not span.has(minute))
  }

  var root = replace(edit @root, :uniform(false))
  for at, waiting in @added {
    invariant every minute: Int {
      if all_time.has(minute) {
        root.has(all_time, minute)
          == ((old @root).has(all_time, minute) or covers(@added[..at], minute))
      }
    }

    root = root.marked(all_time, waiting, true)
  }

  self = MinuteTree { root: root.marked(all_time, span, false), added: [] }
}

// The result is as large as both sets, so joining a set to copies of itself keeps doubling it.
pub fn MinuteTree.union(take self, take other: MinuteTree) -> MinuteTree {
  claim every minute: Int { result.has(minute) == (@has(minute) or other.has(minute)) }

  // Only the shorter list is moved, or a long chain of unions would take quadratic time.
  var longer = take @added, shorter = take other.added
  if longer.size < shorter.size { swap(edit longer, edit shorter) }
  longer.append(shorter)
  MinuteTree { root: (take @root).union(take other.root), added: longer }
}

pub fn MinuteTree.to_set(self) -> MinuteSet {
  claim every minute: Int { covers(result.spans, minute) == @has(minute) }

  MinuteSet.of(@root.spans(all_time) + @added)
}

// Says which minutes of a window are in the set: all or none, or those that each half says.
type Node = uniform(Bool) | split(Node, Node)

// The root's window.
const all_time = Span { start: -10_000_000_000, end: 10_000_000_000 }

fn halves(window: Span) -> (Span, Span) {
  middle = window.start + (window.end - window.start) / 2
  (Span { start: window.start, end: middle }, Span { start: middle, end: window.end })
}

// The minute has to be in the window.
spec fn Node.has(self, window: Span, minute: Int) -> Bool {
  (early_half, late_half) = halves(window)
  match self {
    :uniform(is_in) => is_in
    :split(early, _) if minute < early_half.end => early.has(early_half, minute)
    :split(_, late) => late.has(late_half, minute)
  }
}

// allow(deep-input): each level halves the window, so there are at most 36.
fn Node.marked(take self, window: Span, span: Span, is_in: Bool) -> Node {
  claim terminates
  claim every minute: Int {
    if window.has(minute) {
      result.has(window, minute) == if span.has(minute) { is_in } else { @has(window, minute) }
    }
  }

  decreases window.end - window.start

  if span.end <= window.start or window.end <= span.start { return self }
  if span.start <= window.start and window.end <= span.end { return :uniform(is_in) }

  (early, late) = match take self {
    :uniform(was_in) if was_in == is_in => return :uniform(is_in)
    :uniform(was_in) => (Node.uniform(was_in), Node.uniform(was_in))
    :split(first, second) => (first, second)
  }

  (early_half, late_half) = halves(window)
  :split(early.marked(early_half, span, is_in), late.marked(late_half, span, is_in))
}

// Each call that goes deeper uses up a node, so unions cost no more in all than building did.
fn Node.union(take self, take other: Node) -> Node {
  claim every window: Span {
    every minute: Int {
      result.has(window, minute) == (@has(window, minute) or other.has(window, minute))
    }
  }

  match take self {
    :uniform(is_in) => if is_in { :uniform(true) } else { other }
    :split(early, late) => match take other {
      :uniform(is_in) => if is_in { :uniform(true) } else { :split(early, late) }
      :split(other_early, other_late) => :split(early.union(other_early), late.union(other_late))
    }
  }
}

fn Node.spans(self, window: Span) -> List<Span> {
  claim every minute: Int {
    covers(result, minute) == (window.has(minute) and @has(window, minute))
  }

  match self {
    :uniform(is_in) => if is_in { [window] } else { [] }
    :split(early, late) => {
      (early_half, late_half) = halves(window)
      early.spans(early_half) + late.spans(late_half)
    }
  }
}
