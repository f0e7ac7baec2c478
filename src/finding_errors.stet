// Why a finding doesn't fit the tickets.

pub type FindingError =
  | duplicate_ticket(Text)
  | unknown_ticket(Text)
  | different_contracts(Text, Text)
  | different_causes(Text, Text)
  | named_twice(Text)
  | empty_period(ticket: Text, from: Moment, until: Moment)
  | period_after_review(ticket: Text, until: Moment)
  | period_before_report(ticket: Text, from: Moment)
  | no_such_response(ticket: Text, at: Moment)

pub FindingError is Shown {
  fn text(self) -> Text {
    match self {
      :duplicate_ticket(id) => "ticket {id} is listed twice"
      :unknown_ticket(id) => "a finding names ticket {id}, which isn't listed"
      :different_contracts(a, b) => "can't merge {a} and {b}, which are under different contracts"
      :different_causes(a, b) => "the merge of {a} and {b} needs a cause, since theirs differ"
      :named_twice(id) => "a merge names ticket {id} twice"
      :empty_period(id, from, until) =>
        "a period on ticket {id} is empty: until {until} isn't in a later minute than from {from}"
      :period_after_review(id, until) =>
        "a period on ticket {id} runs until {until}, which is after as_of"
      :period_before_report(id, from) =>
        "a period on ticket {id} runs from {from}, which is before its incident's earliest report"
      :no_such_response(id, at) =>
        "ticket {id} has no responded event to disregard in the minute of {at}"
    }
  }
}
