// The highway in miniature, with a run as an arrow and the trailer's home as a house. The words
// beside it say the same, so it's hidden from screen readers.

pub view Track(stops: Int, from: Int, to: Int, home: Int) {
  <svg class="track" viewBox="0 0 136 26" aria-hidden="true">
    <line class="road" x1="8" x2="128" y1="19" y2="19"/>
    for position in 0..stops {
      <circle class="stop" cx={x_of(position, stops)} cy="19" r="2"/>
    }
    if to != from {
      <line class="run" x1={x_of(from, stops)} x2={x_of(to, stops)} y1="19" y2="19"/>
      <path
        class="arrow"
        d="M3 0 L-5 -5 V5 Z"
        transform="translate({x_of(to, stops)} 19) scale({if to > from { 1 } else { -1 }} 1)"
      />
    }
    <circle class="start" cx={x_of(from, stops)} cy="19" r="4"/>
    <path
      class="house"
      d="M0 1 L6 6 H4 V12 H-4 V6 H-6 Z"
      transform="translate({x_of(home, stops)} 0)"
    />
  </svg>
}

fn x_of(position: Int, stops: Int) -> Int { 8 + 120 * position / max(1, stops - 1) }
