// Where a deal stands, for the person who is looking at it. Lists show them in this order.
pub table Stage | label: Str          | tone: Literal {
  my_turn       | "Needs your answer" | "warning"
  their_turn    | "Waiting for them"  | "waiting"
  under_offer   | "Under offer"       | "waiting"
  under_way     | "Under way"         | "success"
  agreed        | "Agreed"            | "success"
  stopped       | "Stopped"           | "danger"
  called_off    | "Called off"        | "danger"
  no_loads      | "No loads"          | "over"
  finished      | "Finished"          | "over"
  lapsed        | "Lapsed"            | "over"
  declined      | "Declined"          | "over"
  withdrawn     | "Withdrawn"         | "over"
}
