// Drawings of the guests. A face runs from red to green with its mood.
import ../rules/guest { Guest }
import ../rules/journey { Journey }

pub fn mood_hue(mood: Int) -> Int { (mood - 150).clamp(0, 750) * 130 / 750 }

// What a guest's speech bubble shows.
pub type Reaction = surprise | crowd(Size) | love

// This is all that a drawing needs, so that it's only redrawn when something shows.
pub data Look { number: Size, mood: Int, is_small: Bool, reaction: Reaction? }

pub fn look_of(guest: Guest) -> Look {
  Look {
    number: guest.number,
    mood: if guest.status == :finished {
      guest.journey.average_mood()
    } else if guest.status == :turned_away {
      0
    } else {
      guest.journey.mood()
    },
    is_small: guest.journey.temperament == :toddler,
    reaction: if guest.is_fan() {
      :love
    } else if guest.status == :waiting {
      reaction_of(guest.journey)
    } else {
      none
    },
  }
}

// A bubble stays up for two beats.
fn reaction_of(journey: Journey) -> Reaction? {
  recent = journey.beats[max(journey.beats.size - 2, 0)..]
  if recent.any(beat => beat.feelings.wonder > 0) { return :surprise }
  glimpse = try recent.last_where(beat => beat.feelings.crowd <= -20)
  :crowd(glimpse.view.people_ahead)
}

// Stands on the origin, and is about 30 tall.
pub view Person(look: Look) {
  // A glum guest's head sinks.
  live droop = F64((450 - look.mood).clamp(0, 300)) / 100.0

  <g transform={stature(look)} stroke-linecap="round">
    <ellipse rx="7" ry="3.5" fill="#00000026" pointer-events="none"/>
    <path d="M -2.5 -1 V -6 M 2.5 -1 V -6" stroke="#33264d" stroke-width="3"/>
    <path
      d="M -6.5 -5 Q -7 -18 0 -18 T 6.5 -5 Q 0 -3 -6.5 -5"
      fill="hsl({shirt_hue(look.number)} 62% 52%)"
    />
    <g transform="translate(0 {@droop - 22.0}) rotate({@droop * 5.0})"><Head look={look}/></g>
  </g>
  if look.reaction is some(reaction) {
    <g transform="translate(0 -46)"><Bubble reaction={reaction}/></g>
  }
}

// The unseen space round a Person, which makes them easier to click as they move.
pub view Margin(look: Look) {
  <rect transform={stature(look)} x="-11" y="-32" width="22" height="36" fill="transparent"/>
}

fn stature(look: Look) -> Text { "scale({if look.is_small { 0.95 } else { 1.15 }})" }

fn shirt_hue(number: Int) -> Int { 185 + number * 67 % 170 }

// Centered on the origin, with a radius of 7.5.
pub view Head(look: Look) {
  live smile = F64(look.mood - 480).clamp(-320.0, 380.0) / 85.0

  <circle r="7.5" fill="hsl({mood_hue(look.mood)} 78% 66%)" stroke="#33264d" stroke-width="0.8"/>
  <g stroke="#33264d" stroke-linecap="round" fill="none">
    <path d="M -2.7 -0.6 h 0 M 2.7 -0.6 h 0" stroke-width="1.9"/>
    <path d="M -3.2 {3.5 - @smile / 4.0} q 3.2 {@smile} 6.4 0" stroke-width="1.1"/>
  </g>
  <path d={hairdo((look.number + look.number / 4) % 4)} fill={hair_color(look.number % 3)}/>
}

table hairdo(style: Int) -> Str {
  0    => "M -7.8 -1 A 7.8 7.8 0 0 1 7.8 -1 Q 3 -4 2 -5.5 Q -2 -3 -7.8 -1"
  1    => "M -7.5 -2.5 A 7.8 7 0 0 1 7.5 -2.5 Q 0 -6 -7.5 -2.5 M -3 -9 a 3 3 0 1 1 0 0.1"
  2    => "M -10 -3.5 H 10 V -5 H 5.5 V -10.5 H -5.5 V -5 H -10 Z"
  else => "M -8.5 5 Q -10 -8.5 0 -8.5 T 8.5 5 L 6.5 4 Q 7 -2 0 -5 Q -7 -2 -6.5 4 Z"
}

table hair_color(shade: Int) -> Literal {
  0    => "#5a3a22"
  1    => "#2b2438"
  else => "#b4562a"
}

pub view Bubble(reaction: Reaction) {
  <g class="bubble" text-anchor="middle" font-size="11" font-weight="800">
    match reaction {
      :surprise => {
        <path
          d="M 0 -10 L 3 -4 L 10 -3 L 5 2 L 6 9 L 0 5 L -6 9 L -5 2 L -10 -3 L -3 -4 Z"
          fill="#ffd23f"
          stroke="#b97d00"
          stroke-linejoin="round"
        />
      }
      :crowd(count) => {
        <path
          d="M -8 6 a 5 5 0 0 1 -1 -10 a 9 8 0 0 1 17 -1 a 5.5 5.5 0 0 1 0 11 Z"
          fill="#565068"
        />
        <text y="3" fill="#fff">"{count}"</text>
      }
      :love => <path d="M 0 9 C -10 2 -4 -4 0 1 C 4 -4 10 2 0 9" fill="#e8365d"/>
    }
  </g>
}

// All that shows of a guest in a tunnel, through its skylight.
pub view Eyes() {
  <ellipse rx="13" ry="8" fill="transparent"/>
  <path d="M -4 0 h 0 M 4 0 h 0" stroke="#fff" stroke-width="7" stroke-linecap="round"/>
  <path d="M -3.5 0.5 h 0 M 4.5 0.5 h 0" stroke="#33264d" stroke-width="3" stroke-linecap="round"/>
}

pub view Spotlight() {
  <g class="spotlight" pointer-events="none">
    <path d="M -15 0 L -7 -78 H 7 L 15 0 Z" fill="#fff7c2" opacity="0.55"/>
    <ellipse rx="15" ry="8.5" fill="#ffe36e" stroke="#fff" stroke-width="2"/>
  </g>
}
