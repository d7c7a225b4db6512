// A diagram of how a tunnel's slant stretches its oval.

table Example | degrees: F64 | title: Str {
  upright     | 0.0          | "Straight through"
  leaning     | 45.0         | "Leaning 45°"
  steep       | 65.0         | "Leaning 65°"
}

pub view Primer() {
  <div class="primer">
    <p>"A slice shows each tunnel as an oval. The more the tunnel leans, the longer the oval."</p>
    <div class="examples">
      for example in Example.all { <Diagram example={example}/> }
    </div>
  </div>
}

// The tunnel and the knife are seen from the side, above the slice that results.
view Diagram(example: Example) {
  reach = 13.0 / example.degrees.to_radians().cos()

  <figure>
    <svg viewBox="-50 -40 100 160" aria-hidden="true">
      <path class="tunnel" d="M0 -26V26" transform="rotate({example.degrees})"/>
      <path class="knife" d="M-46 0H46"/>
      <rect class="cheese" x="-46" y="56" width="92" height="60" rx="4"/>
      <path class="guide" d="M{-reach} 0V86M{reach} 0V86"/>
      <ellipse class="hollow" cy="86" rx={reach} ry="13"/>
    </svg>
    <figcaption>{example.title}</figcaption>
  </figure>
}
