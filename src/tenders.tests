import ./state { Stage }

fn shown_as(stage: Stage) -> Text {
  view("t", Tender { title: "Rails", closes_at: Moment.epoch(), stage }).stage
}

test shown_as {
  :bidding    => "bidding"
  :judging(2) => "judging"
  :ranked([]) => "ranked"
  :canceled   => "canceled"
}
