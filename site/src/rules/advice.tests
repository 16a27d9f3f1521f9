import ./grid { Cell }
import ./helpers {
  at, day_of, first_night, hedged_creek, night_of, park_of, volcano_night, whole_day, zigzag_park,
}
import ./park { Paving }
import ./railings
import ./sight
import ./tools { Tool }
import ./venue { Venue }

test "there's nothing to say about a good day" {
  expect after(whole_day(park_of("G>P\n.5", budget: 25), 4)) == []
}

test "each fault is named, with its figure" {
  tips = after(whole_day(park_of("G>>>>>P\n\n\n\n1", budget: 36), 12))
  expect tips.map(tip => "{tip.cut('.').0}") == [
    "1 guest was turned away",
    "Someone saw 5 people ahead",
    "The gnome had 30% of its effect",
    "You have 23 coins left, which would buy the windmill",
    "Guests stand still near the ride, mostly with nothing to watch",
  ]
}

test "a crowd that's seen from a bridge is blamed on the bridge, at the earlier of two steps" {
  expect after(day_of(:creek, hedged_creek))[0]
    == "Someone saw 9 people ahead. That was at step 18, marked on the park. Guests see over hedges from that bridge, so move it, or put the line ahead in tunnel."
}

test "the first park's crowd is seen from its bridge, and not from the switchbacks" {
  tip = after(whole_day(Venue.green.starter(), Venue.green.guest_count))[0]
  expect tip.starts_with("Someone saw 19 people ahead. That was at step 10")
  expect tip.contains("Guests see over hedges from that bridge")
}

test "five people are enough for a tip, and beneath a bridge counts as the ground" {
  // The line goes over the bridge, round a loop of tunnel, and out beneath it at step 12.
  park = park_of(".swww\n.s..n\nGEeen\n.v\n.v\n.v>v\n.>^v\n...P")
  expect on_crowd(whole_day(park, 5)) is none
  today = whole_day(park, 6)
  expect worst_crowd(today)?.spot == Spot { cell: at(1, 2), level: :beneath }
  tip = on_crowd(today) else ""
  expect tip.starts_with("Someone saw 5 people ahead. That was at step 12")
  expect tip.ends_with("Hide the line ahead with hedges or tunnels.")
}

// Plays the day, and counts the most heads in sight from each spot. It never asks the guests.
fn watch(edit today: Day) -> List<Int> {
  (park, spots) = copy (today.line.park, today.line.spots)
  var most = List.filled(spots.size, 0)
  while not today.is_over() {
    today.advance()
    for me in today.queue.waiting {
      heads = today.queue.waiting.count(
        other => other.position > me.position
          and sight.can_see(park, spots[me.position], spots[other.position])
      )
      most[me.position] = max(most[me.position], heads)
    }
  }

  most
}

// Five guests are too few for a tip, and six are just enough.
type Turnout = Int where 5 <= it <= 14

test "any crowd tip names the first step that saw the most, and a remedy that works there" (
  corners: [(Paving, Cell); 3],
  extras: List<(Tool, Cell)>,
  turnout: Turnout,
) {
  park = zigzag_park(corners, extras)
  var today = day.open(railings.join(park), turnout) else return
  seen = watch(edit today)
  most = seen.max() else panic("a line has a gate")
  tips = after(today).filter(tip => tip.starts_with("Someone saw"))
  expect tips.size == if most >= 5 { 1 } else { 0 }
  for tip in tips {
    position = seen.find(most) else panic("someone saw that many")
    numbers = tip.words().list().filter_map(word => word.replace(".", "").replace(",", "").to_int())
    expect numbers == [most, position + 1] and not tip.contains("stripe")
    is_on_bridge = today.line.spots[position].level == :deck
    expect tip.contains("see over hedges") == is_on_bridge
    expect tip.contains("hedges or tunnels") == not is_on_bridge
  }
}

test "the dearest unlit spectacle gets a tip, in place of the one on reveals" {
  // The juggler costs more than the windmill, but is less of a surprise.
  (park, tip) = each(
    (first_night(0), "Light the windmill."),
    (first_night(2), "Light the fountain."),
    (night_of("G>>P\n.45"), "Light the juggler."),
  )
  tips = after(whole_day(park, 24))
  expect tips.count(it => it.starts_with(tip)) == 1
  expect not tips.any(it => it.contains("of its effect"))
}

test "once every spectacle is lit, the tip on reveals is back" {
  expect on_reveals(whole_day(first_night(3), 24))?.starts_with("The fountain had 30%") == true
}

test "the crowd tip only counts those who are lit" {
  crowds = [first_night(0), first_night(3), first_night(4), volcano_night()].map(
    park => worst_crowd(whole_day(park, 24)).map(worst => (worst.people, worst.position + 1))
  )
  expect crowds == [none, none, (11, 20), (5, 9)]
}
