// How a day went.
import ./day { Day }
import ./journey
import ./line { Spot }

// The two moods are averages, out of 100, over the guests who have been on the ride.
pub data Report {
  guest_count: Size,
  finished: Size,
  fans: Size,
  turned_away: Size,
  queue_mood: Int?,
  ride_mood: Int?,
}

pub fn of(day: Day) -> Report {
  finished = day.guests.filter(guest => guest.status == :finished)
  Report {
    guest_count: day.guests.size,
    finished: finished.size,
    fans: finished.count(guest => guest.is_fan()),
    turned_away: day.guests.count(guest => guest.status == :turned_away),
    queue_mood: average_points(finished.map(guest => guest.journey.average_mood())),
    ride_mood: average_points(finished.map(guest => Int(guest.journey.temperament.ride_mood))),
  }
}

fn average_points(moods: [Int]) -> Int? {
  if moods.is_empty() { none } else { journey.points(moods.sum() / moods.size) }
}

pub type Stars = Int where 0 <= it <= 3

pub fn Report.stars(self, target: Int) -> Stars {
  // Turning people away is no way to earn stars.
  claim if result >= 1 { 2 * @fans >= @guest_count }
  claim if result >= 2 { @fans == @guest_count }

  if 2 * @fans < @guest_count { return 0 }
  if @fans != @guest_count { return 1 }
  if (@queue_mood else 0) >= target { 3 } else { 2 }
}

// The average mood at each spot where someone has stood.
pub fn moods_along(day: Day) -> Map<Spot, Int> {
  var felt = Map<Spot, List<Int>>()
  for guest in day.guests {
    for beat in guest.journey.beats {
      felt.get_or_insert(day.line.spots[beat.position], []).push(beat.mood)
    }
  }

  var averages = Map<Spot, Int>()
  for spot, moods in felt { averages[spot] = moods.sum() / moods.size }
  averages
}
