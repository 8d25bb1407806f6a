// The cooks' heads, each centered on the origin.
import ../rules/crew { Cook }
import ../rules/service { Frame }
import ./glyphs { Omelet }

pub table Mood | features: Str {
  content      | "M -4 6 q 4 4 8 0"
  cross        | "M -4 9 q 4 -4 8 0 M -8 -5 l 5 2 M 8 -5 l -5 2"
  puzzled      | "M -3 8 l 6 -1 M 3 -5 q 3 -2 5 0"
  pleased      | "M -6 5.5 a 6 6 0 0 0 12 0 z"
}

// Once the bus is fed, nobody minds what they were waiting for.
pub fn mood_of(cook: Cook, frame: Frame) -> Mood {
  if frame.is_bus_fed() { return :pleased }
  match frame.activity(cook) {
    :wait(_) => :cross
    :shrug(_, _) => :puzzled
    else => :content
  }
}

table skin(cook: Cook) -> Literal {
  :dot => "#b97a56"
  :gus => "#f6c3a5"
  :mei => "#f3d0a4"
}

pub view Face(cook: Cook, mood: Mood) {
  <g class="inked face-{cook.name} looks-{mood.name}">
    match cook {
      :dot => <path
        fill="#e3e0dc"
        d="M -11 -10 a 6 6 0 0 0 -5 9 a 5 5 0 0 0 4 9 h 24 a 5 5 0 0 0 4 -9 a 6 6 0 0 0 -5 -9"
      />
      :gus => <path fill={skin(cook)} d="M -13 -3 a 4 4 0 0 0 0 8 h 26 a 4 4 0 0 0 0 -8"/>
      :mei => <path fill="#26202b" d="M -12 -10 q -7 8 -5 23 h 34 q 2 -15 -5 -23"/>
    }
    <circle r="14" fill={skin(cook)}/>
    if mood == :pleased {
      <path fill="none" d="M -7.5 1 q 2.5 -4 5 0 M 2.5 1 q 2.5 -4 5 0"/>
    } else {
      <path stroke-width="3" d="M -5 0 v .5 M 5 0 v .5"/>
    }
    <path fill={if mood == :pleased { "white" } else { "none" }} d={mood.features}/>
    if cook == :dot {
      <path fill="none" stroke-width="1" d="M -1 0 a 4.2 4.2 0 1 0 0 .1 h 2 a 4.2 4.2 0 1 0 0 -.1"/>
    } else if cook == :gus {
      <path
        fill="#8a4a22"
        stroke="none"
        d="M 0 3 q -7 -2 -10 5 q 6 1 10 -2 q 4 3 10 2 q -3 -7 -10 -5"
      />
    }
    <path fill="white" d="M -11 -8 v -8 a 7 7 0 1 1 4 -12 a 8 8 0 0 1 14 0 a 7 7 0 1 1 4 12 v 8 z"/>
  </g>
}

pub view Portrait(cook: Cook, mood: Mood = :content) {
  <svg class="portrait" viewBox="-25 -34 50 50" aria-hidden="true">
    <Face cook={cook} mood={mood}/>
  </svg>
}

// All three cooks, pleased, over an omelet.
pub view Cheers() {
  for cook in Cook.all {
    <g transform="translate({Int(cook) * 60 - 60} {if cook == :gus { -22 } else { -6 }}) scale(1.8)">
      <Face cook={cook} mood={:pleased}/>
    </g>
  }
  <g transform="translate(0 46) scale(4)"><Omelet/></g>
}
