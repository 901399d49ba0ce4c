// Draws a frog around the origin of an SVG.
import ./cast { hue_of }
import ./label_layout { size_baseline }
import ./layout { cell_width }

// The body keeps small corners as it grows, so that it's plain which cells it covers.
pub view FrogArt(frog: Size, size: Int = 1, is_given: Bool = false) {
  width = size * cell_width - 3

  <g
    class="frog-art"
    class.given={is_given}
    style.--hue="{hue_of(frog)}"
    style.--blink="{frog * 7 % 11}s"
  >
    <rect
      class="body"
      x={F64(-width) / 2.0}
      y={F64(-width) / 2.0}
      width={width}
      height={width}
      rx={9 + size}
    />
    <g class="features" style.--scale="{size}">
      <path
        class="foot"
        d="M-17.2 17.4a2.1 2.1 0 0 1 .8-4a2.2 2.2 0 0 1 4.2 0a2.1 2.1 0 0 1 .8 4z"
      />
      <path class="foot" d="M11.4 17.4a2.1 2.1 0 0 1 .8-4a2.2 2.2 0 0 1 4.2 0a2.1 2.1 0 0 1 .8 4z"/>
      <ellipse class="belly" cy="7.5" rx="11" ry="9.5"/>
      for x in [-11.0, 11.0] key x < 0.0 {
        <ellipse class="cheek" cx={x * 1.3} cy="-2" rx="2.8" ry="1.8"/>
        <circle class="eye" cx={x} cy="-14.2" r="5.1"/>
        <g class="pupil">
          <circle cx={x * 0.95} cy="-13.8" r="2.5"/>
          <circle class="glint" cx={x * 0.95 + 0.9} cy="-14.7" r="0.8"/>
        </g>
      }
      <path class="mouth" d="M-12 -6.4Q0 -2.4 12 -6.4M-1.8 -9v.3M1.8 -9v.3"/>
    </g>
  </g>
}

// What's written on a frog's belly. It's drawn apart from the frog, so that arrows can pass under
// it.
pub view BellyText(frog: Size, size: Int, text: Str, is_given: Bool) {
  <g class="frog-art" class.given={is_given} style.--hue="{hue_of(frog)}">
    <g class="features" style.--scale="{size}">
      <text class="size" y={size_baseline}>{text}</text>
    </g>
  </g>
}

// A small picture of a frog, to go beside its name.
pub view Portrait(frog: Size) {
  <svg class="portrait" viewBox="-20 -20 40 40" aria-hidden="true"><FrogArt frog={frog}/></svg>
}
