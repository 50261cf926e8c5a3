// A butcher's chart of a steer, in which each class's color drains away as it's used up. It
// leaves out an order's own classes.
import ../../share/beef { Class, StandardClass }

// A class's part of the drawing. The steer's outline cuts it to shape.
data Region { x: Int, y: Int, width: Int, height: Int }

table region_of(class: StandardClass) -> Region {
  :stew   => Region { x: 72, y: 30, width: 48, height: 76 }
  :roast  => Region { x: 120, y: 30, width: 68, height: 76 }
  :steak  => Region { x: 188, y: 30, width: 112, height: 76 }
  :ribs   => Region { x: 72, y: 106, width: 228, height: 64 }
  :ground => Region { x: 300, y: 30, width: 74, height: 140 }
  :bones  => Region { x: 126, y: 170, width: 248, height: 54 }
}

const outline = "M62 38C85 36 105 30 130 30C170 32 200 39 250 37C290 36 320 29 345 35C366 40 373 62 371 92C370 120 358 140 360 165L366 180L362 222L365 236H342L346 220L343 186C335 172 318 163 306 151C280 162 230 172 166 162L159 192L155 222L158 236H135L139 220L136 192L130 162C112 164 98 156 94 140C88 125 78 112 66 106C54 110 40 115 28 116C16 117 9 106 14 96C24 80 32 62 42 46C46 40 54 38 62 38Z"
const far_legs = "M168 155H196L187 192L185 220L188 233H167L171 218L169 192ZM296 145L338 170L332 186L326 220L329 233H307L312 218L312 186Z"
const tail = "M348 36C376 38 383 70 382 104L384 140C392 152 391 168 384 178C376 168 374 152 379 140L377 104C377 76 372 52 356 44Z"

const horns =
  "M46 48C32 44 24 32 26 16C32 30 42 35 52 40ZM62 44C76 38 82 28 78 12C74 26 64 33 54 40Z"

const ear = "M60 54C66 44 80 42 90 46C86 58 72 62 60 58Z"

// `percents` says how full each class is. One that's left out is drawn empty.
pub view Steer(percents: Map<Class, Int>, label: Str) {
  <svg class="steer" viewBox="0 0 400 240" role="img" aria-label={label}>
    <clipPath id="steer-outline"><path d={outline}/></clipPath>
    <path class="far" d={far_legs}/>
    <path class="far" d={horns}/>
    <path class="hide" d={tail}/>
    <path class="hide" d={outline}/>
    <g clip-path="url(#steer-outline)">
      for class in StandardClass.all {
        <Cut of={class} percent={percents.get(class.class) else 0}/>
      }
    </g>
    <path class="hide" d={ear}/>
    <circle class="eye" cx="44" cy="68" r="2.6"/>
  </svg>
}

view Cut(of: StandardClass, percent: Int) {
  live region = region_of(of)
  live filled = (@region.height * percent).ceil_div(100)

  <g class="cut beef-{of.name}">
    <rect
      class="drained"
      x={@region.x}
      y={@region.y}
      width={@region.width}
      height={@region.height}
    />
    <rect
      class="level"
      x={@region.x}
      y={@region.y + @region.height - @filled}
      width={@region.width}
      height={@filled}
    />
    <rect class="seam" x={@region.x} y={@region.y} width={@region.width} height={@region.height}/>

    // The legs are too thin for a word.
    if of != :bones {
      <Tag word={of.name} x={@region.x + @region.width / 2} y={@region.y + @region.height / 2}/>
    }
  </g>
}

view Tag(word: Str, x: Int, y: Int) {
  live width = word.size * 8 + 6

  <rect class="tag" x={x - @width / 2} y={y - 5} width={@width} height="16" rx="4"/>
  <text x={x} y={y + 6}>{word}</text>
}
