// A dig and a fill, side by side.
import time { Date }
import ../share/posting { Kind }
import ../share/room { Room }
import ../share/schedule { Schedule }
import ../share/soil { Soil }
import ./site { Site }

// `approved` is what the fill may take.
pub data Pair { dig_id: Text, dig: Site, fill_id: Text, fill: Site, approved: List<Soil> }

pub fn Pair.site(self, side: Kind) -> read Site {
  if side is :dig { @dig } else { @fill }
}

// Why two sites can't be matched, whatever their days.
pub type Obstacle = not_approved | off_board(Kind) | same_manager

pub fn obstacle_between(dig: Site, fill: Site, approved: [Soil]) -> Obstacle? {
  claim (result is none)
    == (approved.has(dig.soil)
      and dig.is_listed
      and fill.is_listed
      and dig.manager_id != fill.manager_id)

  if not approved.has(dig.soil) { return :not_approved }
  if not dig.is_listed { return :off_board(:dig) }
  if not fill.is_listed { return :off_board(:fill) }
  if dig.manager_id == fill.manager_id { return :same_manager }
  none
}

pub fn Pair.obstacle(self) -> Obstacle? { obstacle_between(@dig, @fill, @approved) }

pub fn Pair.explain(self, obstacle: Obstacle) -> Text {
  match obstacle {
    :not_approved =>
      "A consultant hasn't approved {@dig.soil.label.lower_ascii()} for {@fill.name}."
    :off_board(side) => "{@site(side).name} is off the board."
    :same_manager => "These sites have the same manager, and a deal takes two."
  }
}

// What the two sites could still exchange, after what each has agreed with anyone.
pub fn Pair.room(self, today: Date) -> Room {
  claim if not @approved.has(@dig.soil) { result.in_all == 0 and result.by_day.is_empty() }
  claim if @approved.has(@dig.soil) {
    result.in_all == min(@dig.diary.left(), @fill.diary.left()) and every day: Date {
      result.on(day)
        == if day > today { min(@dig.diary.free_on(day), @fill.diary.free_on(day)) } else { 0 }
    }
  }

  if not @approved.has(@dig.soil) { return Room { by_day: Schedule(), in_all: 0 } }
  @dig.diary.room(today).shared_with(@fill.diary.room(today))
}
