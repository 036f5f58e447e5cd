// Nothing is ever removed. So each person can only add so much in a day, which gives a consultant
// time to disable someone who floods the exchange.
import time { Date }

pub const daily_allowance = 200

// How many sites, offers, changes and messages someone added, on the last day that they added any.
pub data Tally { day: Date, count: Int }
