// Who is standing where in the line. Guests are known by their numbers.

// `position` counts spots from the gate.
pub data Place { guest: Size, position: Size }

pub type Queue {
  pub readonly length: Size,
  pub readonly joined: List<Size> = [],
  pub readonly left: List<Size> = [],
  // The front of the line comes first.
  pub readonly waiting: List<Place> = [],
}
  // Guests leave in exactly the order that they joined.
  claim @joined == @left + @waiting.map(place => place.guest)
  // Nobody ever passes, or shares a spot with, someone who joined before them.
  claim every later in 0..@waiting.size {
    every earlier in 0..later { @waiting[earlier].position > @waiting[later].position }
  }
  claim every place in @waiting { place.position < @length }

pub fn Queue.new(length: Size) -> Queue { Queue { length } }

// How many are in front of this guest, or none if they aren't in the line.
pub fn Queue.rank_of(self, guest: Size) -> Size? {
  claim (result is none) == every place in @waiting { place.guest != guest }
  claim if result is some(rank) { @waiting.get(rank)?.guest == guest }

  @waiting.find_where(place => place.guest == guest)
}

// Returns false if the line is backed up to the gate.
pub fn Queue.join(edit self, guest: Size) -> Bool {
  claim result == (@length > 0 and every place in old @waiting { place.position > 0 })
  claim @joined == if result { old @joined + [guest] } else { old @joined }
  claim @waiting
    == if result { old @waiting + [Place { guest, position: 0 }] } else { old @waiting }
  claim @left == old @left and @length == old @length

  if @length == 0 or @waiting.last()?.position == 0 { return false }
  @joined.push(guest)
  @waiting.push(Place { guest, position: 0 })
  true
}

// Everyone who has room takes one step.
pub fn Queue.shuffle_forward(edit self) {
  claim identical(self, Queue { ..old self, waiting: @waiting })
  claim @waiting.size == old @waiting.size
  claim every i, place in @waiting {
    blocked_at = if i == 0 { @length } else { @waiting[i - 1].position }
    place.position == min((old @waiting)[i].position + 1, blocked_at - 1)
  }

  var blocked_at = @length
  for edit place in @waiting {
    if place.position + 1 < blocked_at { place.position += 1 }
    blocked_at = place.position
  }
}

// The only way out is from the last spot. This is none if nobody has got there.
pub fn Queue.leave(edit self) -> Size? {
  claim (result is not none) == any place in old @waiting { place.position == @length - 1 }
  claim @left == if result is some(guest) { old @left + [guest] } else { old @left }
  claim @waiting == if result is none { old @waiting } else { (old @waiting)[1..] }
  claim @joined == old @joined and @length == old @length

  if @waiting.first()?.position != @length - 1 { return none }
  front = @waiting.remove(0)
  @left.push(front.guest)
  front.guest
}
