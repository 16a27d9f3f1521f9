// How a day went.
import ./day { Day }
import ./journey
import ./line { Spot }

// The two moods are averages, out of 100, over the guests who have been on the ride.
pub data Report {
  guest_count: Size,
  finished: Size,
  fans: Size,
  turned_away: Size,
  queue_mood: Int?,
  ride_mood: Int?,
}

pub fn of(day: Day) -> Report {
  // Everyone who came is counted, and only someone who has had the ride can be a fan.
  claim result.guest_count == day.guests.size
  claim result.fans
    == day.guests.count(guest => guest.status == :finished and guest.journey.prefers_queue())
  claim result.turned_away == day.guests.count(guest => guest.status == :turned_away)

  finished = day.guests.filter(guest => guest.status == :finished)
  Report {
    guest_count: day.guests.size,
    finished: finished.size,
    fans: finished.count(guest => guest.is_fan()),
    turned_away: day.guests.count(guest => guest.status == :turned_away),
    queue_mood: average_points(finished.map(guest => guest.journey.average_mood())),
    ride_mood: average_points(finished.map(guest => Int(guest.journey.temperament.ride_mood))),
  }
}

fn average_points(moods: [Int]) -> Int? {
  if moods.is_empty() { none } else { journey.points(moods.sum() / moods.size) }
}

pub type Stars = Int where 0 <= it <= 3

pub fn Report.stars(self, target: Int) -> Stars {
  // Turning people away is no way to earn stars, and a star that's earned is always given.
  claim (result >= 1) == (2 * @fans >= @guest_count)
  claim (result >= 2) == (@fans == @guest_count)
  claim if @queue_mood is some(mood) { (result == 3) == (@fans == @guest_count and mood >= target) }

  if 2 * @fans < @guest_count { return 0 }
  if @fans != @guest_count { return 1 }
  if (@queue_mood else 0) >= target { 3 } else { 2 }
}

pub proof fn nobody_is_let_down_on_a_two_star_day(day: Day, target: Int) {
  claim if of(day).stars(target) >= 2 {
    every guest in day.guests { guest.status == :finished and guest.journey.prefers_queue() }
  }
}

// The average mood at each spot where someone has stood.
pub fn moods_along(day: Day) -> Map<Spot, Int> {
  var felt = Map<Spot, List<Int>>()
  for guest in day.guests {
    for beat in guest.journey.beats {
      felt.get_or_insert(day.line.spots[beat.position], []).push(beat.mood)
    }
  }

  var averages = Map<Spot, Int>()
  for spot, moods in felt { averages[spot] = moods.sum() / moods.size }
  averages
}
