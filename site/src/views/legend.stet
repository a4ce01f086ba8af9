// How far each size of dune travels.
import ../picture/dunes
import ../rules/sand { reach }

pub view Legend() {
  <ul class="legend" aria-label="How far dunes travel">
    for size in 1..=3 {
      colors = dunes.colors_for(reach(size))
      <li>
        <svg
          viewBox="-52 -40 104 64"
          width={28 + 12 * size}
          height="40"
          aria-hidden="true"
          preserveAspectRatio="xMidYMax"
        >
          <path d={dunes.outline} fill={colors.lit}/>
          <path d={dunes.lee_face} fill={colors.shaded}/>
        </svg>
        <b>
          if size < 3 { "Size {size}" } else { "3 and up" }
        </b>
        <small>"goes {reach(size).with_noun("square", "squares")}"</small>
      </li>
    }
  </ul>
}
