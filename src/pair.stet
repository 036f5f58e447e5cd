// A dig and a fill, side by side.
import time { Date }
import ../share/posting { Kind }
import ../share/room
import ../share/room { Room }
import ../share/schedule { Schedule, total_of }
import ../share/soil { Soil }
import ../share/words
import ./diary { Diary, Lack }
import ./site { Site }

// `approved` is what the fill may take.
pub data Pair { dig_id: Text, dig: Site, fill_id: Text, fill: Site, approved: List<Soil> }

pub fn Pair.site(self, side: Kind) -> read Site {
  if side is :dig { @dig } else { @fill }
}

pub fn Pair.site_facing(self, side: Kind) -> read Site {
  if side is :dig { @fill } else { @dig }
}

// The days on which both sites work, including those that have come.
pub fn Pair.shared_days(self) -> List<Date> {
  (dig, fill) = (@dig.diary.limits, @fill.diary.limits)
  dig.plan.days().filter(day => dig.on(day) > 0 and fill.on(day) > 0)
}

// Why two sites can't make a deal. The first three apply whatever the days, and the rest to one
// schedule.
pub type Obstacle =
  | not_approved
  | off_board(Kind)
  | same_manager
  | too_late(Date)
  | no_room(side: Kind, lack: Lack)

pub fn obstacle_between(dig: Site, fill: Site, approved: [Soil]) -> Obstacle? {
  claim (result is none)
    == (approved.has(dig.soil)
      and (dig.is_listed and not dig.is_held)
      and (fill.is_listed and not fill.is_held)
      and dig.manager_id != fill.manager_id)

  if not approved.has(dig.soil) { return :not_approved }
  if dig.is_taken_down() { return :off_board(:dig) }
  if fill.is_taken_down() { return :off_board(:fill) }
  if dig.manager_id == fill.manager_id { return :same_manager }
  none
}

pub fn Pair.obstacle(self) -> Obstacle? { obstacle_between(@dig, @fill, @approved) }

// What stops this schedule from being agreed today, if anything does.
pub fn Pair.obstacle_to(self, wanted: Schedule, today: Date) -> Obstacle? {
  claim (result is none)
    == (@obstacle() is none
      and (every day, _ in wanted { day > today })
      and @dig.diary.has_room_for(wanted)
      and @fill.diary.has_room_for(wanted))

  if @obstacle() is some(obstacle) { return obstacle }
  if wanted.keys().first_where(day => day <= today) is some(day) { return :too_late(day) }
  if @dig.diary.lack_of_room(wanted, first: :total) is some(lack) { return :no_room(:dig, lack) }
  :no_room(:fill, try @fill.diary.lack_of_room(wanted, first: :total))
}

pub fn Pair.explain(self, obstacle: Obstacle) -> Text {
  match obstacle {
    :not_approved =>
      "A consultant hasn't approved {@dig.soil.label.lower_ascii()} for {@fill.name}."
    :off_board(side) => "{@site(side).name} is off the board."
    :same_manager => "These sites have the same manager, and a deal takes two."
    :too_late(day) => "It's too late to agree loads for {words.day_name(day)}."
    :no_room(side, :on_day(day, free)) =>
      "{@site(side).name} now has room for {words.too_few(free)} on {words.day_name(day)}."
    :no_room(side, :in_all(free)) => "{@site(side).name} now has {words.too_few(free)} left."
  }
}

// What the two sites could still exchange, after what each has agreed with anyone.
pub fn Pair.room(self, today: Date) -> Room {
  claim if not @approved.has(@dig.soil) { result.in_all == 0 and result.by_day.is_empty() }
  claim if @approved.has(@dig.soil) {
    result.in_all == min(@dig.diary.left(), @fill.diary.left()) and every day: Date {
      result.on(day)
        == if day > today { min(@dig.diary.free_on(day), @fill.diary.free_on(day)) } else { 0 }
    }
  }

  claim if @approved.has(@dig.soil) {
    is_most_between(result.most(), @dig.diary, @fill.diary, today)
  }

  if not @approved.has(@dig.soil) { return Room(Schedule(), 0) }
  shared = @dig.diary.room(today).shared_with(@fill.diary.room(today))
  proof most_is_exact(shared, @dig.diary, @fill.diary, today)
  shared
}

// ## The figure that's shown for two sites is exact

// Some schedule that both sites could take on moves this many loads, and none moves more.
pub spec fn is_most_between(loads: Int, dig: Diary, fill: Diary, today: Date) -> Bool {
  opaque
  (any best: Schedule {
    dig.could_take(best, today) and fill.could_take(best, today) and total_of(best) == loads
  })
    and every other: Schedule {
      if dig.could_take(other, today) and fill.could_take(other, today) { total_of(other) <= loads }
    }
}

pub proof fn most_is_exact(shared: Room, dig: Diary, fill: Diary, today: Date) {
  require every wanted: Schedule {
    shared.holds(wanted) == (dig.could_take(wanted, today) and fill.could_take(wanted, today))
  }

  claim is_most_between(shared.most(), dig, fill, today)

  room.most_is_the_largest_total(shared)
}
