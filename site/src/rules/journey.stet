// One guest's trip along the line, and how it makes them feel.
//
// Nothing here can reach the park or the other guests. A mood is worked out from a View, and from
// the Views that came before it.
import ./grid { Cell }
import ./sight { Sighting, View }
import ./spectacle { Spectacle }

// Moods are in tenths of a point, and the page shows them out of 100.
pub type Mood = Int where 0 <= it <= 1000

pub const first_mood: Mood = 500

// A placard lifts every temperament alike, but guests get wise after a few.
pub const placard_lift = 50
pub const most_placards = 3

// The first three columns are percentages of an ordinary guest's feelings.
pub table Temperament | title: Str      | awe: Int | dread: Int | fidget: Int | ride_mood: Mood {
  easygoing           | "Easygoing"     | 100      | 70         | 100         | 600
  toddler             | "Aged four"     | 130      | 60         | 170         | 640
  counter             | "Counts heads"  | 100      | 160        | 70          | 580
  critic              | "Hard to wow"   | 75       | 100        | 100         | 520
  daredevil           | "Thrill seeker" | 110      | 100        | 130         | 660
}

// What raised or lowered a mood on one beat. `crowd` and `tedium` are never above zero.
pub data Feelings { wonder: Int, progress: Int, diversion: Int, crowd: Int, tedium: Int }

pub fn Feelings.total(self) -> Int { @wonder + @progress + @diversion + @crowd + @tedium }

// `position` counts spots from the gate, `cheers` is how many placards cheered the guest, and
// `mood` is how the beat left them.
pub data Beat { position: Size, view: View, cheers: Size, feelings: Feelings, mood: Mood }

// `beat` is when it happened, and `rivals` is how many others were first seen at the same time.
pub data Surprise { beat: Size, distance_squared: Int, rivals: Int, joy: Int }

pub fn Surprise.is_spoiled(self) -> Bool { @rivals > 0 or impact(@distance_squared) < 80 }

pub type Journey {
  pub readonly temperament: Temperament,
  pub readonly beats: List<Beat> = [],
  pub readonly surprises: Map<Spectacle, Surprise> = Map(),
  cheered_by: Set<Cell> = Set(),
  nearest_ride: Int? = none,
}
  // All the wonder that a guest has felt comes from one surprise for each spectacle.
  claim @beats.sum(beat => beat.feelings.wonder)
    == @surprises.values().sum(surprise => surprise.joy)
  // A surprise comes on a beat when its spectacle is in view, from the distance that it's seen at.
  claim every spectacle, surprise in @surprises {
    surprise.beat < @beats.size and @beats[surprise.beat].view.spectacles.has(Sighting {
      spectacle,
      distance_squared: surprise.distance_squared,
    })
  }
  // Every spectacle that's been in view has had its surprise, on that beat or before.
  claim every i, beat in @beats {
    every seen in beat.view.spectacles {
      @surprises.get(seen.spectacle) is some(surprise) and surprise.beat <= i
    }
  }
  // Every cheer came from a different placard, and there are never more than three.
  claim @beats.sum(beat => beat.cheers) == @cheered_by.size and @cheered_by.size <= 3
  claim every beat in @beats { beat.cheers == 0 or not beat.view.placards.is_empty() }
  // Those placards have been in view, and any other that has came too late.
  claim every placard in @cheered_by {
    any beat in @beats { beat.view.placards.has(placard) }
  }
  claim every beat in @beats {
    every placard in beat.view.placards { @cheered_by.has(placard) or @cheered_by.size == 3 }
  }
  // `nearest_ride` is the nearest that the ride has been in any View.
  claim every beat in @beats {
    if beat.view.ride_distance_squared is some(distance) {
      @nearest_ride is some(nearest) and nearest <= distance
    }
  }
  claim @nearest_ride is none
    or any beat in @beats { beat.view.ride_distance_squared == @nearest_ride }

pub fn Journey.new(temperament: Temperament) -> Journey { Journey { temperament } }

pub fn Journey.mood(self) -> Mood { @beats.last()?.mood else first_mood }

// The surprises, in the order that they came.
pub fn Journey.sights(self) -> List<(Spectacle, Surprise)> {
  @surprises.map((spectacle, surprise) => (spectacle, surprise))
}

// This is what a guest weighs against the ride.
pub fn Journey.average_mood(self) -> Int {
  if @beats.is_empty() { first_mood } else { @beats.sum(beat => Int(beat.mood)) / @beats.size }
}

// Moods are compared as the page shows them, so that a tie never looks like a win.
pub fn Journey.prefers_queue(self) -> Bool {
  claim if result { @average_mood() > @temperament.ride_mood }
  claim if @average_mood() >= @temperament.ride_mood + 10 { result }

  points(@average_mood()) > points(@temperament.ride_mood)
}

pub fn points(tenths: Int) -> Int { (tenths + 5).floor_div(10) }

// What the guest felt on their latest beat.
spec fn Journey.felt(self) -> Feelings {
  require not @beats.is_empty()

  @beats[@beats.size - 1].feelings
}

// Lives through one beat.
pub fn Journey.take_in(edit self, position: Size, view: View) {
  // A surprise is never repeated, and there's one for just the spectacles that have been in view.
  claim every spectacle, surprise in old @surprises { @surprises.get(spectacle) == surprise }
  claim every spectacle: Spectacle {
    @surprises.has(spectacle)
      == (old @surprises.has(spectacle) or view.spectacles.any(seen => seen.spectacle == spectacle))
  }

  claim @beats.size == old @beats.size + 1 and @beats.last()?.view == view

  // The new beat says where they stood, and the past is never rewritten.
  claim @beats.last()?.position == position
  claim @beats[..old @beats.size] == old @beats and @temperament == old @temperament

  // Nobody is cheered by a spectacle that they can't see, and a mood moves by just what's felt.
  claim every beat in @beats[old @beats.size..] {
    (view.spectacles.size > 0 or (beat.feelings.wonder == 0 and beat.feelings.diversion == 0))
      and beat.mood == (old @mood() + beat.feelings.total()).clamp(0, 1000)
  }

  // There's no wonder in a View whose spectacles have all been seen before.
  claim if every seen in view.spectacles {
    any beat in old @beats { beat.view.shows(seen.spectacle) }
  } {
    @felt().wonder == 0
  }

  // Only a placard that's in view can cheer, and none cheers twice.
  claim every placard in old @cheered_by { @cheered_by.has(placard) }
  claim every placard in @cheered_by { old @cheered_by.has(placard) or view.placards.has(placard) }
  claim @beats.last()?.cheers == @cheered_by.size - old @cheered_by.size
  claim if every placard in view.placards {
    any beat in old @beats { beat.view.placards.has(placard) }
  } {
    @beats.last()?.cheers == 0
  }

  // Progress is a step, a placard's cheer, or the ride in view and nearer than in any View before.
  spec has_stepped = (old @beats).last()?.position != position
  spec is_nearest_yet = view.ride_distance_squared is some(distance) and every beat in old @beats {
    if beat.view.ride_distance_squared is some(before) { distance < before }
  }

  claim @felt().progress
    == (if has_stepped { 3 } else { 0 })
      + (if is_nearest_yet { 15 } else { 0 })
      + 50 * (@cheered_by.size - old @cheered_by.size)

  // Two people ahead never hurt, and more do whenever the crowd in view has grown.
  claim if view.people_ahead <= 2 { @felt().crowd == 0 }
  claim if view.people_ahead > max((old @beats).last()?.view.people_ahead else 0, 2) {
    @felt().crowd < 0
  }

  // A diversion is the charm of a spectacle that's in view and near.
  claim @felt().diversion == 0 or any seen in view.spectacles {
    seen.distance_squared <= 5 and @felt().diversion == seen.spectacle.charm
  }

  // No feeling pulls the wrong way, and a mood only rises for one that's pleasant.
  claim @mood() <= old @mood() + @felt().wonder + @felt().progress + @felt().diversion
  claim @felt().wonder >= 0
    and @felt().diversion >= 0
    and @felt().crowd <= 0
    and @felt().tedium <= 0

  previous = copy @beats.last()
  has_moved = previous?.position != position
  crowd =
    -dread_of(view.people_ahead, previous?.view.people_ahead else 0) * @temperament.dread / 100
  diversion = if has_moved { 0 } else { diversion_in(view)?.charm else 0 }
  tedium = -tedium_of(@mood(), has_moved, view.is_dark(), @temperament)
  mood_before = @mood()
  wonder = note_surprises(edit @surprises, view, @beats.size, @temperament.awe)
  cheers = note_placards(edit @cheered_by, view)
  progress =
    progress_felt(has_moved, view.ride_distance_squared, @nearest_ride) + placard_lift * cheers

  feelings = Feelings { wonder, progress, diversion, crowd, tedium }
  @beats.push(Beat {
    position,
    view,
    cheers,
    feelings,
    mood: (mood_before + feelings.total()).clamp(0, 1000),
  })

  if view.ride_distance_squared is some(distance) {
    @nearest_ride = min(distance, @nearest_ride else distance)
  }
}

// This is `take_in` as a value, for claims to compare a journey with.
pub fn Journey.after(self, position: Size, view: View) -> Journey {
  var later = copy self
  later.take_in(position, view)
  later
}

// Adds a surprise for each spectacle that's new, and returns their joy. Those that appear together
// have to share the guest's attention.
fn note_surprises(
  edit surprises: Map<Spectacle, Surprise>,
  view: View,
  beat: Size,
  awe: Int,
) -> Int {
  proved require awe >= 0
  claim result >= 0
  claim surprises.values().sum(it => it.joy) == (old surprises).values().sum(it => it.joy) + result
  claim every spectacle, surprise in old surprises { surprises.get(spectacle) == surprise }
  claim every seen in view.spectacles { surprises.has(seen.spectacle) }
  claim every spectacle, surprise in surprises {
    (old surprises).has(spectacle)
      or (surprise.beat == beat and view.spectacles.has(Sighting {
        spectacle,
        distance_squared: surprise.distance_squared,
      }))
  }

  claim if every seen in view.spectacles { (old surprises).has(seen.spectacle) } { result == 0 }

  rivals = max(view.spectacles.count(seen => not surprises.has(seen.spectacle)) - 1, 0)
  var wonder = 0
  for at, seen in view.spectacles {
    invariant every done in view.spectacles[..at] { surprises.has(done.spectacle) }

    if surprises.has(seen.spectacle) { continue }
    joy = seen.spectacle.wonder * impact(seen.distance_squared) * awe / 10_000 / (rivals + 1)
    surprises[seen.spectacle] = Surprise {
      beat,
      distance_squared: seen.distance_squared,
      rivals,
      joy,
    }

    wonder += joy
  }

  wonder
}

// Adds the placards that are new, until the guest gets wise, and returns how many that was.
fn note_placards(edit cheered_by: Set<Cell>, view: View) -> Size {
  proved require cheered_by.size <= 3
  claim cheered_by.size == (old cheered_by).size + result and cheered_by.size <= 3
  claim every placard in old cheered_by { cheered_by.has(placard) }
  claim every placard in cheered_by { (old cheered_by).has(placard) or view.placards.has(placard) }
  claim every placard in view.placards { cheered_by.has(placard) or cheered_by.size == 3 }
  claim if every placard in view.placards { (old cheered_by).has(placard) } { result == 0 }

  before = cheered_by.size
  for placard in view.placards {
    if cheered_by.size < most_placards { cheered_by.add(placard) }
  }

  cheered_by.size - before
}

// The percentage of its wonder that a spectacle has when it's first seen from this far off.
pub table impact(distance_squared: Int) -> Int {
  0..=2  => 100
  3..=5  => 80
  6..=10 => 55
  else   => 30
}

// Any step feels like progress, and so does seeing the ride nearer than ever before.
fn progress_felt(has_moved: Bool, ride: Int?, nearest_ride: Int?) -> Int {
  is_nearer = ride is some(distance) and distance < (nearest_ride else distance + 1)
  (if has_moved { 3 } else { 0 }) + (if is_nearer { 15 } else { 0 })
}

// A guest doesn't mind this many people ahead.
pub const tolerable_crowd = 2

// A big crowd is one that a review complains of, and that the player gets a tip about.
pub fn is_big_crowd(people: Size) -> Bool { people > 2 * tolerable_crowd }

// A crowd wears a guest down while it's in view, and each new head in it comes as a blow.
fn dread_of(ahead: Size, ahead_before: Size) -> Int {
  claim result >= 0 and (result == 0) == (ahead <= tolerable_crowd)

  max(ahead - tolerable_crowd, 0) + 8 * max(ahead - max(ahead_before, tolerable_crowd), 0)
}

// A guest who's standing still watches the best of the spectacles within two cells.
pub fn diversion_in(view: View) -> Spectacle? {
  nearby = view.spectacles.filter(seen => grid.is_within_two(seen.distance_squared))
  nearby.max_by(seen => seen.spectacle.charm)?.spectacle
}

// A high mood fades. A view that isn't changing is dull, and so is the dark.
fn tedium_of(mood: Mood, has_moved: Bool, is_dark: Bool, temperament: Temperament) -> Int {
  dullness = (if has_moved { 0 } else { 2 }) + (if is_dark { 4 } else { 0 })
  max(mood - 300, 0) / 70 + dullness * temperament.fidget / 100
}
