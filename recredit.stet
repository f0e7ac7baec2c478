// Recalculates service credits after support tickets are regraded, merged or reattributed.
//
//     statements = recredit.recalculate(json.decode_strict<recredit.Case>(case_json))
pub module

import ./src/calendar
import ./src/clocks
import ./src/contracts
import ./src/corrections
import ./src/credits
import ./src/finding_errors
import ./src/findings
import ./src/review
import ./src/settlement
import ./src/termination
import ./src/tickets

// Returns a statement for each contract, in the order given.
pub fn recalculate(case: Case) -> List<Statement> fails TicketError | FindingError | ContractError {
  // The statements are passed on unchanged, so the claims in src/review.stet hold of them.
  claim if succeeds { review.recalculate(case) returned result }

  review.recalculate(case)
}

// What a case is made of.
pub type Case = review.Case
pub type IssuedCredit = review.IssuedCredit
pub type Month = calendar.Month

pub type Ticket = tickets.Ticket
pub type Event = tickets.Event
pub type EventType = tickets.EventType
pub type Cause = tickets.Cause

pub type Finding = findings.Finding
pub type Regrade = findings.Regrade
pub type Merge = findings.Merge
pub type Reattribute = findings.Reattribute
pub type CorrectedPeriod = corrections.CorrectedPeriod
pub type DisregardResponse = corrections.DisregardResponse

// A contract's terms.
pub type Contract = contracts.Contract
pub type BusinessHours = calendar.BusinessHours
pub type Weekday = calendar.Weekday
pub type ServiceLevel = contracts.ServiceLevel
pub type Coverage = contracts.Coverage
pub type Target = contracts.Target
pub type AvailabilityTier = contracts.AvailabilityTier
pub type PenaltyTier = contracts.PenaltyTier
pub type Condition = contracts.Condition
pub type Run = contracts.Run
pub type Window = contracts.Window
pub type OutageLimit = contracts.OutageLimit
pub type Cents = contracts.Cents
pub type Minutes = contracts.Minutes
pub type Count = contracts.Count
pub type Percent = contracts.Percent

// What a statement is made of.
pub type Statement = review.Statement
pub type MonthlyChange = review.MonthlyChange
pub type Assessment = credits.Assessment
pub type Settlement = settlement.Settlement
pub type TimedIncident = clocks.TimedIncident
pub type Reading = clocks.Reading
pub type Right = termination.Right
pub type RightStatus = termination.Status

// Why a case is refused.
pub type TicketError = tickets.TicketError
pub type TicketStatus = tickets.Status
pub type FindingError = finding_errors.FindingError
pub type ContractError = contracts.ContractError
pub type ContractProblem = contracts.Problem
