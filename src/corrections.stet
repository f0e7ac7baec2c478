// What the findings that correct a timeline make of each incident.
import ./findings { Finding, are_merged }
import ./minute_tree { MinuteTree }
import ./spans { Minute, Span, covers, minute_of }
import ./tickets { Timeline }

// Whether the findings leave this ticket running in this minute. A period overrides each ticket
// that's then in its incident, and an incident runs whenever one of its tickets does.
pub spec fn runs(findings: [Finding], id: Text, minute: Int, as_recorded: Bool) -> Bool {
  last = findings.last() else return as_recorded
  earlier = findings[..findings.size - 1]
  if overrides(last, earlier, id, minute) {
    last is :vendor_time(_)
  } else {
    runs(earlier, id, minute, as_recorded)
  }
}

pub spec fn is_correction(finding: Finding) -> Bool {
  finding is :vendor_time(_) | :customer_time(_) | :disregard_response(_)
}

pub spec fn overrides(finding: Finding, earlier: [Finding], id: Text, minute: Int) -> Bool {
  match finding {
    :vendor_time(period) | :customer_time(period) =>
      period.has(minute) and are_merged(earlier, period.ticket, id)
    else => false
  }
}

pub spec fn is_disregarded(findings: [Finding], id: Text, minute: Int) -> Bool {
  any finding in findings {
    finding is :disregard_response(response)
      and response.ticket == id
      and minute_of(response.at) == minute
  }
}

pub spec fn is_in_vendor_time(findings: [Finding], id: Text, minute: Int) -> Bool {
  any finding in findings {
    finding is :vendor_time(period) and period.ticket == id and period.has(minute)
  }
}

pub spec fn corrected(finding: Finding, minute: Int, was_running: Bool) -> Bool {
  match finding {
    :vendor_time(period) => was_running or period.has(minute)
    :customer_time(period) => was_running and not period.has(minute)
    else => was_running
  }
}

// The parts' minutes move to the leader, with the finding's period applied. No others change.
pub spec fn are_corrected(
  was: [MinuteTree],
  now: [MinuteTree],
  parts: [Size],
  leader: Size,
  finding: Finding,
) -> Bool {
  opaque

  now.size == was.size and every at, minutes in now {
    every minute: Int {
      minutes.has(minute)
        == if at != leader {
          not parts.has(at) and was[at].has(minute)
        } else {
          corrected(finding, minute, parts.any(part => part < was.size and was[part].has(minute)))
        }
    }
  }
}

// `running` has the minutes in which each incident runs, at its leader's position. The finding
// names the incidents that `parts` led, which are now the one that `leader` leads.
pub fn correct(edit running: List<MinuteTree>, parts: [Size], leader: Size, finding: Finding) {
  claim are_corrected(old running, running, parts, leader, finding)

  spec was = running
  var whole = MinuteTree.of([])
  for done, part in parts {
    invariant running.size == was.size
    invariant every minute: Int {
      whole.has(minute) == any at in parts[..done] { at < was.size and was[at].has(minute) }
    }

    invariant every at, minutes in running {
      every minute: Int {
        minutes.has(minute) == (not parts[..done].has(at) and was[at].has(minute))
      }
    }

    whole = whole.union(replace(edit running[part], MinuteTree.of([])))
  }

  if finding is :vendor_time(period) { whole.add(period.span()) }
  if finding is :customer_time(period) { whole.remove(period.span()) }
  running[leader] = whole
}

// What the findings say answered nobody, by the ticket that they name. Their order doesn't matter.
pub type FalseAnswers { disregarded: Map<Text, Set<Minute>>, vendor_periods: Map<Text, List<Span>> }

pub spec fn FalseAnswers.has_vendor_time(self, id: Text, minute: Int) -> Bool {
  @vendor_periods.get(id) is some(periods) and covers(periods, minute)
}

pub spec fn FalseAnswers.follow(self, findings: [Finding]) -> Bool {
  opaque

  every id: Text {
    (every minute: Minute {
      @has_response(id, minute) == is_disregarded(findings, id, minute)
    })
      and every minute: Int {
        @has_vendor_time(id, minute) == is_in_vendor_time(findings, id, minute)
      }
  }
}

pub fn FalseAnswers.of(findings: [Finding]) -> FalseAnswers {
  claim result.follow(findings)

  var found = FalseAnswers { disregarded: Map(), vendor_periods: Map() }
  for at, finding in findings {
    invariant found.follow(findings[..at])

    if finding is :disregard_response(response) {
      found.disregarded.get_or_insert(response.ticket, Set()).add(minute_of(response.at))
    }

    if finding is :vendor_time(period) {
      found.vendor_periods.get_or_insert(period.ticket, []).push(period.span())
    }
  }

  found
}

pub fn FalseAnswers.has_response(self, ticket: Str, minute: Minute) -> Bool {
  @disregarded.get(ticket) is some(minutes) and minutes.has(minute)
}

pub fn FalseAnswers.responses_left(self, timelines: [Timeline]) -> List<Minute> {
  claim every minute: Minute {
    result.has(minute) == any timeline in timelines {
      timeline.responses.has(minute) and not @has_response(timeline.ticket, minute)
    }
  }

  timelines.flat_map(
    timeline => timeline.responses.filter(minute => not @has_response(timeline.ticket, minute))
  )
}

pub fn FalseAnswers.vendor_periods_on(self, timelines: [Timeline]) -> List<Span> {
  claim every minute: Int {
    covers(result, minute)
      == any timeline in timelines { @has_vendor_time(timeline.ticket, minute) }
  }

  timelines.flat_map(timeline => @vendor_periods.get(timeline.ticket) else [])
}

pub proof fn changes_only_what_it_overrides(
  earlier: [Finding],
  added: Finding,
  later: [Finding],
  id: Text,
  minute: Int,
  as_recorded: Bool,
) {
  require is_correction(added)

  spec without = earlier + later
  spec all = earlier + [added] + later
  spec now_runs = runs(all, id, minute, as_recorded)
  claim every a: Text {
    every b: Text { are_merged(all, a, b) == are_merged(without, a, b) }
  }

  claim now_runs == runs(without, id, minute, as_recorded)
    or (overrides(added, earlier, id, minute) and now_runs == (added is :vendor_time(_)))

  if later.size > 0 {
    rest = later[..later.size - 1]
    changes_only_what_it_overrides(earlier, added, rest, id, minute, as_recorded)
  }
}
