// The stored data. The rules that every change to it has to pass are in state_rules.stet.
part state_rules

import server/private_rows { Private }
import server/saved_state
import server/store
import ./disruption { Disruption }
import ./money { Price }
import ./overruns { Bill }
import ./plans { AnyClosures, Closures }
import ./ranking { Score }
import ./terms { Terms }

// The role of the maintenance division's accounts. Everyone else is a contractor.
pub const division_role = 1

pub type Title = Text where 1 <= it.char_count() <= 200

// `judging` counts the bids that have been judged so far, and `ranked` has the winner first.
pub type Stage = bidding | judging(Size) | ranked(List<Score>) | canceled

pub data Tender { title: Title, closes_at: Moment, stage: Stage = :bidding }

// The time ends bidding even if the closing job is late, and the stage even if the clock goes back.
pub fn Tender.takes_bids(self, now: Moment) -> Bool { @stage is :bidding and now < @closes_at }

pub data TenderIndexes { closing: store.Due }

pub TenderIndexes is store.Indexes<Text, Tender> {
  fn add_keys(edit self, _id: Text, tender: Tender) {
    // A job's step has to change the time at which it's due.
    match tender.stage {
      :bidding => @closing.add(tender.closes_at)
      :judging(judged) => @closing.add(tender.closes_at + 1ms * (judged + 1))
      :ranked(_) | :canceled => {}
    }
  }
}

pub data Contractor { name: Text }

pub data Bid { contractor: Text, price: Price, closures: Closures, sealed_at: Moment }

// The closures that the division says the winner really made, and what it owes for them.
pub data Report { closures: AnyClosures, reported_at: Moment, bill: Bill }

pub type State {
  // Those whom the division has approved, by their account's id.
  pub contractors: store.Table<Text, Contractor> = store.Table(),
  pub tenders: store.Table<Text, Tender, store.InMemory, TenderIndexes> = store.Table(),
  // Terms are large, and a change writes the whole of a row, so they're kept apart from the tender.
  pub terms: store.Table<Text, Terms> = store.Table(),
  // By tender and by the contractor's id.
  pub bids: store.Table<(Text, Text), Private<Bid>> = store.Table(),
  // What each bid's plan was found to cause, under the bid's key.
  pub disruptions: store.Table<(Text, Text), Disruption> = store.Table(),
  // By tender. The owner of each is the contractor who is billed.
  pub reports: store.Table<Text, Private<Report>> = store.Table(),
}

pub State is store.Tables

pub const database = saved_state.Database<State>.new()
