// A day at the park, which goes by in beats. On each one, the line can move up by a step.
import ./grid { Cell }
import ./guest { Guest }
import ./journey { Journey }
import ./line { Line }
import ./queue { Place, Queue }
import ./sight { View }

pub const beat_ms = 500
pub const ride_beats = 8000 / beat_ms
pub const seats = 4

pub type Day {
  pub readonly line: Line,
  pub readonly queue: Queue,
  pub readonly guests: List<Guest>,
  pub readonly beat: Size = 0,
  // This is zero while the ride is loading.
  pub readonly ride_beats_left: Size = 0,
  arrived: Size = 0,
}
  // The park is only ever open with a line that runs from the gate to the ride.
  claim @line.reaches_ride()
  claim @queue.length == @line.spots.size
  // Guests come to the gate in the order of their numbers, and so they join in that order.
  claim @arrived <= @guests.size
  claim every number, guest in @guests {
    guest.number == number and (guest.status == :expected) == (number >= @arrived)
  }
  claim every later in 0..@queue.waiting.size {
    every earlier in 0..later { @queue.waiting[earlier].guest < @queue.waiting[later].guest }
  }
  // Those who are waiting are just those in the queue, and those who have boarded have left it.
  claim every place in @queue.waiting { @guests.get(place.guest)?.status == :waiting }
  claim every number in @queue.left { number < @guests.size and @guests[number].has_boarded() }
  claim every number, guest in @guests {
    (if guest.status == :waiting {
      any place in @queue.waiting { place.guest == number }
    }) and (if guest.has_boarded() { @queue.left.has(number) })
  }
  // Nobody boards while someone who came before them is waiting, or gets off before them.
  claim every later in 0..@guests.size {
    every earlier in 0..later {
      (if @guests[later].has_boarded() { @guests[earlier].status != :waiting })
        and (if @guests[later].status == :finished { @guests[earlier].status != :riding })
    }
  }
  // The ride never has more than four aboard, and only loads while it has a seat.
  claim @guests.count(guest => guest.status == :riding) <= if @ride_beats_left > 0 { 4 } else { 3 }
  // All that any guest remembers of the scenery is what's in sight from where they stood.
  claim every guest in @guests {
    every beat in guest.journey.beats { has_true_scenery(beat.view, @line, beat.position) }
  }

spec fn has_true_scenery(view: View, line: Line, position: Size) -> Bool {
  opaque

  line.spots.get(position) is some(eye)
    and sight.has_true_spectacles(view, line.park, eye)
    and sight.has_true_placards(view, line.park, eye)
    and sight.has_true_ride(view, line.park, eye)
    and sight.has_true_darkness(view, line.park, eye)
}

// How many guests are further up the line than this position, and in sight from it.
spec fn heads_in_sight(line: Line, queue: Queue, position: Size) -> Int {
  require position < line.spots.size and queue.length == line.spots.size

  queue.waiting.count(
    other => other.position > position
      and sight.is_in_sight(line.park, line.spots[position], line.spots[other.position])
  )
}

// The journey has gone on by just one beat, in which the guest took in the view from `position`.
spec fn has_looked(
  now: Journey,
  before: Journey,
  line: Line,
  queue: Queue,
  position: Size,
) -> Bool {
  require position < line.spots.size and queue.length == line.spots.size

  now.beats.last() is some(beat)
    and beat.position == position
    and has_true_scenery(beat.view, line, position)
    and beat.view.people_ahead == heads_in_sight(line, queue, position)
    and now.beats == before.beats + [beat]
    and identical(now, before.after(position, beat.view))
}

// Nobody is cheered by a placard that's hidden, unlit, too far off or not there at all.
pub proof fn only_placards_in_sight_cheer(day: Day) {
  claim every guest in day.guests {
    every beat in guest.journey.beats {
      if beat.cheers > 0 {
        day.line.spots.get(beat.position) is some(eye)
          and any cell: Cell { sight.can_read_placard(day.line.park, eye, cell) }
      }
    }
  }

  // The first placard in the View will do.
  prove every guest in day.guests {
    every beat in guest.journey.beats {
      if beat.view.placards.first() is some(cell) {
        day.line.spots.get(beat.position) is some(eye)
          and sight.can_read_placard(day.line.park, eye, cell)
      }
    }
  }
}

pub fn open(take line: Line, guest_count: Size) -> Day? {
  claim (result is not none) == line.reaches_ride()
  claim if result is some(today) {
    identical(today.line, line)
      and today.guests.size == guest_count
      and every guest in today.guests {
        guest.status == :expected and guest.journey.beats.is_empty()
      }
  }

  if not line.reaches_ride() { return none }
  queue = Queue(line.spots.size)
  Day { line, queue, guests: guest.roster(guest_count) }
}

pub fn Day.is_over(self) -> Bool {
  @guests.all(guest => guest.status is (:finished | :turned_away))
}

pub fn Day.riders(self) -> List<Size> {
  @guests.filter(guest => guest.status == :riding).map(guest => guest.number)
}

pub fn Day.advance(edit self) {
  claim identical(@line, old @line)

  // Each guest in the line takes in one true view, and nothing else touches anyone's journey.
  claim @guests.size == old @guests.size
  claim every number, guest in @guests {
    before = (old @guests)[number].journey
    match @queue.rank_of(number) {
      some(rank) => has_looked(guest.journey, before, @line, @queue, @queue.waiting[rank].position)
      none => identical(guest.journey, before)
    }
  }

  // The guest who boards is the one who left the queue, from the platform, while the ride loaded.
  spec is_loading = old @ride_beats_left == 0
  claim every number, guest in @guests {
    (guest.has_boarded() and not (old @guests)[number].has_boarded())
      == (is_loading
        and (old @queue.waiting).has(Place { guest: number, position: @queue.length - 1 }))
  }

  // Newcomers start at the gate, and everyone else who has room takes one step.
  claim every i, place in @queue.waiting {
    blocked_at = if i == 0 { @queue.length } else { @queue.waiting[i - 1].position }
    (if (old @guests)[place.guest].status == :expected { place.position == 0 })
      and every before in old @queue.waiting {
        if before.guest == place.guest {
          place.position == min(before.position + 1, blocked_at - 1)
        }
      }
  }

  // A guest is only turned away when someone is standing at the gate.
  claim every number, guest in @guests {
    if guest.status == :turned_away and (old @guests)[number].status != :turned_away {
      (old @guests)[number].status == :expected and @queue.waiting.last()?.position == 0
    }
  }

  // The queue's records of who joined and who left are only ever added to.
  claim @queue.joined[..old @queue.joined.size] == old @queue.joined
  claim @queue.left[..old @queue.left.size] == old @queue.left

  // Every beat brings closing time nearer.
  claim terminates
  claim old @is_over() or @work_left() < old @work_left()

  if @ride_beats_left > 0 { @run_ride() } else { @load_ride() }
  @queue.shuffle_forward()
  @admit()
  look_around(edit @guests, @line, @queue)
  @beat += 1
}

pub fn Day.finish(edit self) {
  claim identical(@line, old @line)

  // The day never gets stuck, and ends with everyone who joined the line having left it.
  claim terminates
  claim @is_over() and @queue.left == @queue.joined

  while not @is_over() {
    decreases (@work_left().0, @work_left().1, @work_left().2, @work_left().3, @work_left().4)

    @advance()
  }
}

// What stands between now and closing time. A part only grows when one before it shrinks.
spec fn Day.work_left(self) -> (Int, Int, Int, Int, Int) {
  yet_to_come = @guests.size - @arrived
  until_next_arrival = if yet_to_come > 0 { max(arrival_beat(@arrived) - @beat, 0) } else { 0 }
  steps_to_platform = @queue.length - (@queue.waiting.first()?.position else @queue.length)
  until_ride_is_empty = if @ride_beats_left > 0 {
    @ride_beats_left
  } else if any guest in @guests { guest.status == :riding } {
    ride_beats + 1
  } else {
    0
  }

  (yet_to_come, until_next_arrival, @queue.waiting.size, steps_to_platform, until_ride_is_empty)
}

fn Day.run_ride(edit self) {
  proved require @ride_beats_left > 0

  @ride_beats_left -= 1
  if @ride_beats_left > 0 { return }
  for edit guest in @guests {
    if guest.status == :riding { guest.status = :finished }
  }
}

// The ride sets off when it's full, or when there's nobody left to wait for.
fn Day.load_ride(edit self) {
  proved require @ride_beats_left == 0
  claim @guests.size == old @guests.size
  claim every number, guest in @guests {
    (guest.has_boarded() and not (old @guests)[number].has_boarded())
      == (old @queue.waiting).has(Place { guest: number, position: @queue.length - 1 })
  }

  if @queue.leave() is some(number) { @guests[number].status = :riding }
  is_last_ride = @arrived == @guests.size and @queue.waiting.is_empty()
  aboard = @guests.count(guest => guest.status == :riding)
  if aboard == seats or (aboard > 0 and is_last_ride) { @ride_beats_left = ride_beats }
}

// Two guests arrive in every three beats, which is far more than the ride can take.
pub fn arrival_beat(number: Size) -> Int { number * 3 / 2 }

fn Day.admit(edit self) {
  if @arrived == @guests.size or @beat < arrival_beat(@arrived) { return }
  has_joined = @queue.join(@arrived)
  @guests[@arrived].status = if has_joined { :waiting } else { :turned_away }
  @arrived += 1
}

// This is the only place where a mood changes.
fn look_around(edit guests: List<Guest>, line: Line, queue: Queue) {
  proved require queue.length == line.spots.size

  // Each guest in the line takes in the true view from their own spot, and nothing else changes.
  claim guests.size == old guests.size
  claim every number, guest in guests {
    before = (old guests)[number]
    match queue.rank_of(number) {
      some(rank) => identical(guest, Guest { ..before, journey: guest.journey })
        and has_looked(guest.journey, before.journey, line, queue, queue.waiting[rank].position)
      none => identical(guest, before)
    }
  }

  // That's the rule. This only adds what `has_looked` leaves open: a View's lists are as
  // `sight.look` gave them, in their order and with nothing twice.
  claim every number, guest in guests {
    if queue.rank_of(number) is some(rank) {
      guest.journey.beats.last()?.view == view_from(line, queue, rank)
    }
  }

  for number, edit guest in guests {
    rank = queue.rank_of(number) else continue
    spec before = guest.journey
    guest.journey.take_in(queue.waiting[rank].position, view_from(line, queue, rank))

    // The proof is far slower without this step.
    prove has_looked(guest.journey, before, line, queue, queue.waiting[rank].position)
  }
}

// What's seen by the guest who has `rank` others in front of them.
fn view_from(line: Line, queue: Queue, rank: Int) -> View {
  proved require 0 <= rank < queue.waiting.size and queue.length == line.spots.size
  claim has_true_scenery(result, line, queue.waiting[rank].position)
  claim result.people_ahead == heads_in_sight(line, queue, queue.waiting[rank].position)

  ahead = queue.waiting[..rank].map(place => line.spots[place.position])
  sight.look(line.park, line.spots[queue.waiting[rank].position], ahead)
}
