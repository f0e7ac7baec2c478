// Stretches of time, and sets of minutes in which each minute counts once.

// A minute on the wall clock, counted from the start of 1970. Every Moment falls in this range.
pub type Minute = Int where -10_000_000_000 <= it <= 10_000_000_000

pub fn minute_of(moment: Moment) -> Minute { moment.micros().floor_div(60_000_000) }

pub fn moment_of(minute: Minute) -> Moment { Moment.epoch() + 1m * minute }

// The minutes from `start` up to, but not including, `end`.
pub data Span { start: Minute, end: Minute } where start <= end

pub spec fn Span.has(self, minute: Int) -> Bool { @start <= minute < @end }

pub spec fn covers(spans: [Span], minute: Int) -> Bool {
  any span in spans { span.has(minute) }
}

// Counts the covered minutes from `start` up to `end`, one by one.
pub spec fn covered_minutes(spans: [Span], start: Int, end: Int) -> Int {
  range_list(start, end).count(minute => covers(spans, minute))
}

spec fn are_apart(spans: [Span]) -> Bool {
  every j in 0..spans.size {
    every i in 0..j { spans[i].end < spans[j].start }
  }
}

// Sets that have the same minutes have the same spans.
pub type MinuteSet { pub readonly spans: List<Span> }
  claim are_apart(@spans)
  claim every span in @spans { span.start < span.end }

// The spans may overlap or be empty, and be in any order.
pub fn MinuteSet.of(spans: [Span]) -> MinuteSet {
  claim every minute: Int { covers(result.spans, minute) == covers(spans, minute) }

  ordered = spans.sorted_by(span => span.start)
  var joined = List<Span>()
  for at, span in ordered {
    invariant every done in joined {
      every i in at..ordered.size { done.start <= ordered[i].start }
    }

    invariant every minute: Int { covers(joined, minute) == covers(ordered[..at], minute) }

    if span.start == span.end { continue }
    if joined.last() is some(last) and span.start <= last.end {
      joined[joined.size - 1] = Span { start: last.start, end: max(last.end, span.end) }
    } else {
      joined.push(span)
    }
  }

  MinuteSet { spans: joined }
}

pub fn MinuteSet.intersection(self, other: MinuteSet) -> MinuteSet {
  claim every minute: Int {
    covers(result.spans, minute) == (covers(@spans, minute) and covers(other.spans, minute))
  }

  MinuteSet.of(@spans.flat_map(span => other.parts_within(span)))
}

fn MinuteSet.parts_within(self, window: Span) -> List<Span> {
  claim every minute: Int {
    covers(result, minute) == (window.has(minute) and covers(@spans, minute))
  }

  first = @spans.partition_point(span => span.end < window.start)
  end = @spans.partition_point(span => span.start <= window.end)
  @spans[first..end].map(span => Span {
    start: max(span.start, window.start),
    end: min(span.end, window.end),
  })
}

pub fn MinuteSet.count_within(self, window: Span) -> Int {
  claim result == covered_minutes(@spans, window.start, window.end)

  first = @spans.partition_point(span => span.end <= window.start)
  var total = 0
  spec var reached = window.start
  for at in first..@spans.size {
    invariant reached
      == if at == first { window.start } else { min(@spans[at - 1].end, window.end) }
    invariant total == covered_minutes(@spans, window.start, reached)

    span = @spans[at]
    if span.start >= window.end { break }
    start = max(span.start, window.start)
    end = min(span.end, window.end)
    total += end - start

    proof gap_adds_nothing(@spans, window.start, reached, start)
    proof run_adds_its_length(@spans, window.start, start, end)
    spec reached = end
  }

  proof gap_adds_nothing(@spans, window.start, reached, window.end)
  total
}

// Counts the minutes of the window that are in this set, and aren't in the other.
pub fn MinuteSet.count_missing_from(self, other: MinuteSet, window: Span) -> Int {
  claim result == range_list(window.start, window.end)
    .count(minute => covers(@spans, minute) and not covers(other.spans, minute))

  if @spans == other.spans { return 0 }
  @count_within(window) - @intersection(other).count_within(window)
}

pub proof fn minutes_decide_spans(a: MinuteSet, b: MinuteSet) {
  require every minute: Int { covers(a.spans, minute) == covers(b.spans, minute) }
  claim a.spans == b.spans

  spans_match_up(a.spans, b.spans)
}

proof fn spans_match_up(a: [Span], b: [Span]) {
  require are_apart(a), are_apart(b)
  require every span in a + b { span.start < span.end }
  require every minute: Int { covers(a, minute) == covers(b, minute) }
  claim a == b

  prove every span in a {
    covers(a, span.start) and covers(a, span.end - 1) and not covers(a, span.start - 1)
  }

  prove every span in b {
    covers(b, span.start) and covers(b, span.end - 1) and not covers(b, span.start - 1)
  }

  if a.last() is some(ours) and b.last() is some(theirs) {
    prove ours.start == theirs.start
    spans_match_up(a[..a.size - 1], b[..b.size - 1])
  }
}

proof fn gap_adds_nothing(spans: [Span], origin: Int, start: Int, end: Int) {
  require origin <= start <= end
  require every span in spans { start == end or span.end <= start or end <= span.start }
  claim covered_minutes(spans, origin, end) == covered_minutes(spans, origin, start)
  decreases end - start

  if start < end { gap_adds_nothing(spans, origin, start, end - 1) }
}

proof fn run_adds_its_length(spans: [Span], origin: Int, start: Int, end: Int) {
  require origin <= start <= end
  require any span in spans { span.start <= start and end <= span.end }
  claim covered_minutes(spans, origin, end) == covered_minutes(spans, origin, start) + end - start
  decreases end - start

  if start < end { run_adds_its_length(spans, origin, start, end - 1) }
}

// Says how many of some spans have a given minute, without going through them all.
pub type Tally { starts: List<Minute>, ends: List<Minute> }
  claim @starts.is_sorted() and @ends.is_sorted()

pub spec fn Tally.depth(self, minute: Int) -> Int {
  @starts.count(start => start <= minute) - @ends.count(end => end <= minute)
}

pub fn Tally.of(spans: [Span]) -> Tally {
  claim every minute: Int {
    result.depth(minute) == spans.count(span => span.has(minute))
  }

  var starts = spans.map(span => span.start), ends = spans.map(span => span.end)
  starts.sort()
  ends.sort()
  Tally { starts, ends }
}

pub fn Tally.at(self, minute: Minute) -> Int {
  claim result == @depth(minute)

  @starts.partition_point(start => start <= minute) - @ends.partition_point(end => end <= minute)
}
