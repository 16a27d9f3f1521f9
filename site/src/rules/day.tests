import random
import ./guest { Status }
import ./helpers { day_at, night_of, park_of, whole_day, zigzag_park }
import ./park { Paving }
import ./railings
import ./tools { Tool }

test "the park won't open with a gap in the line" {
  expect open(railings.join(park_of("G>.>P")), 4) is none
}

test "the ride takes four guests, and lasts eight seconds" {
  var day = day_at(park_of("G>>>>>>>P"), 5), moving_ms = 0
  while day.ride_beats_left == 0 { day.advance() }
  expect day.riders() == [0, 1, 2, 3]
  while day.guests[0].status == :riding {
    day.advance()
    moving_ms += beat_ms
  }

  expect moving_ms == 8000
  day.finish()
  expect day.queue.left == [0, 1, 2, 3, 4]
}

test "guests are turned away when the line is backed up to the gate" {
  day = whole_day(park_of("G>P"), 10)
  expect day.queue.left == [0, 1, 2, 3, 4, 5, 6]
  expect day.guests[7..].all(guest => guest.status == :turned_away and not guest.is_fan())
}

test "a guest counts the people ahead, and not those behind" {
  day = whole_day(park_of("G>>>>>>>P"), 3)
  most_seen = day.guests.map(guest => guest.journey.beats.map(beat => beat.view.people_ahead).max())
  expect most_seen == [0, 1, 2]
}

test "a spectacle that's hedged off changes nobody's mood" {
  bare = whole_day(park_of("G>>>P\n#####"), 8)
  expect whole_day(park_of("G>>>P\n#####\n.8.7."), 8).guests == bare.guests
  expect whole_day(park_of("G>>>P\n#.###\n.8.7."), 8).guests != bare.guests
}

test "any day ends, with each guest's steps, boarding and surprises in order" (
  corners: [(Paving, Cell); 3],
  extras: List<(Tool, Cell)>,
) {
  park = zigzag_park(corners, extras)
  var day = open(railings.join(park), 10) else return
  var boarded = List<Size>()
  while not day.is_over() {
    day.advance()
    expect day.beat < 400 and day.riders().size <= seats
    for number in day.riders() { boarded.push_unique(number) }
  }

  admitted = day.guests.filter(guest => guest.status == :finished)
  expect boarded == admitted.map(guest => guest.number)
  for guest in admitted {
    beats = guest.journey.beats
    expect beats[0].position == 0 and beats.last()?.position == day.line.spots.size - 1
    for i in 1..beats.size { expect 0 <= beats[i].position - beats[i - 1].position <= 1 }
    for spectacle, surprise in guest.journey.surprises {
      first =
        beats.find_where(beat => beat.view.spectacles.any(seen => seen.spectacle == spectacle))
      expect first == surprise.beat
    }
  }
}

test "a spectacle changes the day just when some spot on the line can see it" (cell: Cell) {
  bare = park_of("G>e>v..T\n##..v#\n.T.#S#\n...#P")
  if bare.pieces.has(cell) or bare.plot.terrain(cell) != :grass { return }
  var adorned = copy bare
  adorned.put(cell, :spectacle(:volcano))
  (before, after) = (whole_day(bare, 3), whole_day(adorned, 3))
  expect (before.guests != after.guests)
    == before.line.spots.any(eye => sight.can_see_cell(bare, eye, cell))
}

// A slow, plain day, which keeps who is on each spot and shares no code with the real one.
data Model { spots: List<Int?>, statuses: List<Status>, ride_ends_at: Int? = none }

fn Model.play(edit self, beat: Int) {
  platform = @spots.size - 1
  if @ride_ends_at == beat {
    @statuses = @statuses.map(status => if status == :riding { :finished } else { status })
    @ride_ends_at = none
  } else if @ride_ends_at is none {
    if @spots[platform].take() is some(number) { @statuses[number] = :riding }
    aboard = @statuses.count(status => status == :riding)
    is_anyone_to_come = @statuses.has(:expected) or @statuses.has(:waiting)
    if aboard == 4 or (aboard > 0 and not is_anyone_to_come) { @ride_ends_at = beat + 16 }
  }

  for i in reverse 0..platform {
    if @spots[i + 1] is none { @spots.swap(i, i + 1) }
  }

  if beat % 3 != 2 and @statuses.find(:expected) is some(number) {
    @statuses[number] = if @spots[0] is none { :waiting } else { :turned_away }
    if @spots[0] is none { @spots[0] = number }
  }
}

test "on every beat, everyone is where a plain model puts them" {
  (length, turnout) = (each(2, 3, 5, 8, 14), each(0, 1, 4, 5, 9, 32))
  var day = day_at(park_of("G{">".repeat(length - 2)}P"), turnout)
  var model = Model {
    spots: List.filled_by(length, _ => none),
    statuses: List.filled(turnout, Status.expected),
  }

  while model.statuses.any(status => status is not (:finished | :turned_away)) {
    expect not day.is_over()
    model.play(day.beat)
    day.advance()
    expect day.guests.map(guest => guest.status) == model.statuses
    for place in day.queue.waiting { expect model.spots[place.position] == place.guest }
  }

  expect day.is_over()
}

test "placards cheer each guest just when a plain count says, and move nobody" (seed: u32) {
  var rng = random.new(seed), drawing = ""
  for mark in "........\n.G>e>>v.\n......S.\n..v<<<<.\n..v.....\n..>>>>P.".bytes {
    drawing.push(if mark == '.' { "......!!#T*"[rng.below(11)] } else { mark })
  }

  (park, bare) = each(
    (park_of(drawing), park_of(drawing.replace("!", "."))),
    (night_of(drawing), night_of(drawing.replace("!", "."))),
  )
  day = whole_day(park, 8)
  for number, guest in whole_day(bare, 8).guests {
    var unread = park.pieces.keys().filter(cell => park.pieces.get(cell) == :post(:placard))
    var left = 3
    beats = day.guests[number].journey.beats
    expect beats.map(beat => beat.position) == guest.journey.beats.map(beat => beat.position)
    for i, beat in beats {
      eye = day.line.spots[beat.position]
      near = unread.filter(cell => {
        (across, down) = ((cell.x - eye.cell.x).abs(), (cell.y - eye.cell.y).abs())
        max(across, down) <= 2 and across + down < 4 and sight.can_see_cell(bare, eye, cell)
      })

      cheers = min(near.size, left)
      expect beat.feelings.progress == guest.journey.beats[i].feelings.progress + 50 * cheers
      unread.retain(cell => not near.has(cell))
      left -= cheers
    }
  }
}
