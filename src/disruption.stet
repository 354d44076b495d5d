// Puts a price on what happened to the trains.
import json { Json }
import server/store
import ./money { Money }
import ./plans { Closure }
import ./running { Outcome, run_trains }
import ./terms { Name, ClassTerms, Terms, Wait }

pub data Delay { train: Name, minutes: Wait, charge: Money }
pub data Cancellation { train: Name, at: Name, charge: Money }

pub type Disruption {
  pub readonly delays: List<Delay>,
  pub readonly cancellations: List<Cancellation>,
  pub readonly charge: Money,
}
  claim @charge == @delays.sum(it => it.charge) + @cancellations.sum(it => it.charge)

pub Disruption is Json
pub Disruption is store.Row

spec fn owed_for(terms: Terms, number: Int, outcome: Outcome) -> Money {
  train = terms.timetable.get(number) else return 0
  class = terms.charges.get(train.class) else return 0
  match outcome {
    :arrived(late) => class.per_minute * late
    :canceled(_) => class.cancellation
  }
}

// The positions in the timetable of the trains that arrived late.
spec fn late_trains(outcomes: [Outcome], count: Int) -> [Int] {
  range_list(0, count).filter(at => outcomes.get(at) is some(:arrived(late)) and late > 0)
}

spec fn canceled_trains(outcomes: [Outcome], count: Int) -> [Int] {
  range_list(0, count).filter(at => outcomes.get(at) is some(:canceled(_)))
}

// There's a line for each of these trains, in order, with its own name, minutes and charge.
spec fn lists_delays(terms: Terms, outcomes: [Outcome], trains: [Int], lines: [Delay]) -> Bool {
  lines.size == trains.size and every i, number in trains {
    terms.timetable.get(number)?.name == lines[i].train
      and outcomes.get(number) is some(outcome)
      and outcome == :arrived(lines[i].minutes)
      and lines[i].charge == owed_for(terms, number, outcome)
  }
}

spec fn lists_cancellations(
  terms: Terms,
  outcomes: [Outcome],
  trains: [Int],
  lines: [Cancellation],
) -> Bool {
  lines.size == trains.size and every i, number in trains {
    terms.timetable.get(number)?.name == lines[i].train
      and outcomes.get(number) is some(outcome)
      and outcome == :canceled(lines[i].at)
      and lines[i].charge == owed_for(terms, number, outcome)
  }
}

// Lists each train that was late or canceled, at the rates for its class.
pub fn Disruption.of(terms: Terms, outcomes: [Outcome]) -> Disruption {
  require outcomes.size == terms.timetable.size
  claim result.charge == range_list(0, outcomes.size).sum(at => owed_for(terms, at, outcomes[at]))
  claim result.charge >= 0
  claim result.delays.size == outcomes.count(it => it is :arrived(late) and late > 0)
  claim result.cancellations.size == outcomes.count(it => it is :canceled(_))
  claim lists_delays(terms, outcomes, late_trains(outcomes, outcomes.size), result.delays)
  claim lists_cancellations(
    terms,
    outcomes,
    canceled_trains(outcomes, outcomes.size),
    result.cancellations,
  )

  var delays = List<Delay>(), cancellations = List<Cancellation>()
  for number, outcome in outcomes {
    invariant delays.sum(it => it.charge) + cancellations.sum(it => it.charge)
      == range_list(0, number).sum(at => owed_for(terms, at, outcomes[at]))
    invariant lists_delays(terms, outcomes, late_trains(outcomes, number), delays)
    invariant lists_cancellations(terms, outcomes, canceled_trains(outcomes, number), cancellations)

    train = terms.timetable[number]
    class = terms.class_of(train)
    match outcome {
      :arrived(0) => {}
      :arrived(minutes) =>
        delays.push(Delay { train: train.name, minutes, charge: class.per_minute * minutes })
      :canceled(at) =>
        cancellations.push(Cancellation { train: train.name, at, charge: class.cancellation })
    }
  }

  charge = delays.sum(it => it.charge) + cancellations.sum(it => it.charge)
  Disruption { delays, cancellations, charge }
}

pub fn Disruption.caused_by(terms: Terms, closures: [Closure]) -> Disruption {
  Disruption.of(terms, run_trains(terms, closures).outcomes)
}

// Whatever is closed, no train is later than its class may be, or costs more than canceling it.
pub proof fn no_delay_costs_more_than_canceling(terms: Terms, closures: [Closure], number: Size) {
  require terms.are_sound()
  claim if run_trains(terms, closures).outcomes.get(number) is some(:arrived(late)) {
    terms.charges.get(terms.timetable[number].class) is some(class)
      and late <= (class.longest_wait else terms.longest_wait)
      and owed_for(terms, number, :arrived(late)) <= class.cancellation
  }
}
