// The mother, her eggs and the crab. Each is drawn round the origin.
pub type Mood = calm | alarmed | proud | sad

pub view Mother(mood: Mood = :calm, gaze: F64 = 1.57) {
  <g class="mother mood-{mood.name}">
    <path
      class="skin"
      d="M0-104C44-104 66-72 62-40C60-22 48-14 50 0C56 30 32 46 0 46C-32 46-56 30-50 0C-48-14-60-22-62-40C-66-72-44-104 0-104Z"
    />
    <path class="sheen" d="M-44-56C-42-76-28-88-12-91"/>
    <g class="freckles">
      <circle cx="22" cy="-74" r="7"/>
      <circle cx="40" cy="-54" r="5"/>
      <circle cx="20" cy="-50" r="3.5"/>
      <circle cx="2" cy="-66" r="3"/>
    </g>
    for x in [-25, 25] {
      <g transform="translate({x} -6)">
        if mood == :proud {
          <path class="line" d="M-11 4Q0-12 11 4"/>
        } else if mood == :sad {
          <path class="line" d="M-11 0Q0 11 11 0"/>
        } else {
          <circle class="eye" r={if mood == :alarmed { 17 } else { 15 }}/>
          <rect
            class="pupil"
            x="-8"
            y="-5"
            width="16"
            height="10"
            rx="5"
            transform="translate({(gaze.cos() * 5.0).round()} {(gaze.sin() * 6.0).round()})"
          />
        }
      </g>
    }
    <path class="line" d={mouth(mood)}/>
  </g>
}

table mouth(mood: Mood) -> Str {
  :calm    => "M-6 21Q0 26 6 21"
  :alarmed => "M-4 24H4"
  :proud   => "M-10 18Q0 31 10 18"
  :sad     => "M-7 26Q0 19 7 26"
}

pub view Crab() {
  <g class="crab">
    for flip in [-1, 1] {
      <g transform="scale({flip} 1)">
        <path
          class="legs"
          d="M18 2L32 2L38 12M17 7L28 11L31 21M12 11L20 17L20 25M16-5L27-14M7-10L8-20"
        />
        <path class="shell" d="M27-11C16-15 17-30 25-34L28-23L35-32C42-24 38-12 27-11Z"/>
        <circle class="eye" cx="8" cy="-21" r="5"/>
        <circle class="pupil" cx="7.5" cy="-20.5" r="2.5"/>
      </g>
    }
    <ellipse class="shell" rx="23" ry="15"/>
    <path class="line" d="M-7 2Q1 8 8 0"/>
  </g>
}

pub view Egg() {
  <g class="egg">
    <path d="M0-25C12-25 20-8 20 4C20 16 11 24 0 24C-11 24-20 16-20 4C-20-8-12-25 0-25Z"/>
  </g>
}

// It looks out of the lower half of its egg.
pub view Hatchling() {
  <g transform="translate(0 -18)">
    <g class="hatchling">
      <path class="legs" d="M-10 6Q-22 14-25 3M10 6Q22 14 25 3M-4 8V22M4 8V22"/>
      <ellipse class="skin" cy="-1" rx="15" ry="15"/>
      <circle class="pupil" cx="-6" cy="1" r="2.5"/>
      <circle class="pupil" cx="6" cy="1" r="2.5"/>
    </g>
  </g>
  <path class="egg" d="M-21-7L-14-1L-7-7L0-2L7-7L14-1L21-7C24 16 13 29 0 29C-13 29-24 16-21-7Z"/>
}
