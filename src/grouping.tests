import ./samples { at, blame, merge, regrade, span, ticket, transfer }

fn three_tickets() -> List<Ticket> {
  [
    ticket("B", "03-02 10:00", [
      ("03-02 10:20", :responded),
      ("03-02 11:00", :waiting_on_customer),
      ("03-02 13:00", :resolved),
    ]),
    ticket("A", "03-02 09:00", [
      ("03-02 09:30", :waiting_on_customer),
      ("03-02 12:00", :resumed),
      ("03-02 14:00", :resolved),
    ]),
    ticket("C", "03-02 13:30", [("03-02 15:00", :resolved)]),
  ]
}

fn after(findings: [Finding]) -> List<Incident> {
  rebuild(three_tickets(), findings, at("04-01 00:00"))
}

test "with no findings, each ticket is an incident" {
  expect after([]).map(incident => incident.timelines.size) == [1, 1, 1]
}

test "a merged incident starts at its earliest report, and is answered by its earliest answer" {
  incidents = after([merge(["C", "B", "A"], "severe")])
  expect incidents.size == 1
  expect incidents[0].classification.severity == "severe"
  expect incidents[0].start() == minute_of(at("03-02 09:00"))
  expect incidents[0].answered() == minute_of(at("03-02 10:20"))
}

test "a merged incident waits on the customer only while all its open tickets do" {
  expect after([merge(["A", "B", "C"], "severe")])[0].running.spans == [
    span("03-02 09:00", "03-02 09:30"),
    span("03-02 10:00", "03-02 11:00"),
    span("03-02 12:00", "03-02 15:00"),
  ]
}

test "merges that share a ticket join up, and later findings apply to the whole incident" {
  incidents = after([
    merge(["C", "A"], "severe"),
    merge(["C", "B"], "severe"),
    regrade("A", "major"),
    blame("C", :third_party),
    transfer("A", "globex"),
  ])
  expect incidents.map(incident => incident.classification)
    == [Classification { contract: "globex", severity: "major", cause: :third_party }]
}

test "a finding leaves other tickets alone" {
  expect after([regrade("A", "severe")]).map(incident => incident.classification.severity)
    == ["minor", "severe", "minor"]
}

test "a merge has to settle a disputed cause" {
  expect after([blame("A", :customer), merge(["A", "B"], "severe")]) fails :different_causes(
    "A",
    "B",
  )
  expect after([
    blame("A", :customer),
    merge(["A", "B"], "severe", :third_party),
  ])[0].classification.cause == :third_party
}

test "findings that don't fit the tickets are refused" {
  expect after([transfer("A", "globex"), merge(["A", "B"], "severe")]) fails :different_contracts(
    "A",
    "B",
  )
  expect after([
    each(regrade("Z", "severe"), blame("Z", :vendor), merge(["A", "Z"], "severe")),
  ]) fails :unknown_ticket("Z")
  expect rebuild(three_tickets() + three_tickets(), [], at("04-01 00:00")) fails :duplicate_ticket(
    "B"
  )
}

test "a merge is refused just when it repeats an id, even of tickets that are already merged" {
  var ids = List<Text>()
  for _ in 0..each(2..=4) { ids.push(each("A", "B", "C")) }
  findings = [each(regrade("A", "severe"), merge(["A", "B"], "severe")), merge(ids, "severe")]
  if Set.of(ids).size == ids.size {
    expect after(findings) succeeds
  } else {
    expect after(findings) fails :named_twice(_)
  }
}

test "one rebuild reports a mistake in its findings ahead of one in a ticket's events" {
  mistaken = [ticket("A", "03-02 09:00", [("03-02 10:00", :resumed)])]
  expect rebuild(mistaken, [regrade("Z", "severe")], at("04-01 00:00")) fails :unknown_ticket("Z")
}

test "repeating a merge many times changes nothing, and doesn't pile up copies of its minutes" {
  again = merge(["A", "B", "C"], "severe")
  expect after(List.filled(1000, again)) == after([again])
}
