.steer { width: min(100%, 25rem); height: auto; margin-inline: auto }
.hide { fill: light-dark(#40302a, #8a7469) }
.far { fill: light-dark(#b5a692, #57483f) }
.eye { fill: var(--background) }
.drained { fill: color-mix(in srgb, var(--class-color) 24%, var(--background)) }
.level { fill: var(--class-color) }
.seam { fill: none; stroke: var(--background); stroke-width: 2 }
.tag { fill: var(--class-color) }

text {
  fill: var(--background);
  font-size: 9px;
  font-weight: 700;
  letter-spacing: 0.08em;
  text-anchor: middle;
  text-transform: uppercase;
}
