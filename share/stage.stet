// Where a deal stands, for the person who is looking at it. Lists show them in this order.
pub table Stage    | label: Str          | tone: Literal {
  my_turn          | "Needs your answer" | "warning"
  change_to_answer | "Change to answer"  | "warning"
  their_turn       | "Waiting for them"  | "waiting"
  change_sent      | "Change sent"       | "waiting"
  under_offer      | "Under offer"       | "waiting"
  under_change     | "Change proposed"   | "waiting"
  under_way        | "Under way"         | "success"
  agreed           | "Agreed"            | "success"
  stopped          | "Stopped"           | "danger"
  called_off       | "Called off"        | "danger"
  no_loads         | "No loads"          | "over"
  finished         | "Finished"          | "over"
  lapsed           | "Lapsed"            | "over"
  declined         | "Declined"          | "over"
  withdrawn        | "Withdrawn"         | "over"
}

pub fn Stage.needs_my_answer(self) -> Bool { self is :my_turn | :change_to_answer }
