// Draws any bag from its look. All coordinates are in a square of 100, and a bag's body ends at 88.
import ../../rules/looks { Look, Shape }

// `knot` is where a ribbon is tied, `belt` is the line that a strap follows, and `wheel_base` is
// how far each wheel is from the middle.
data Outline {
  body: Literal,
  seams: Literal,
  handles: Literal,
  belt: Literal,
  knot: (Int, Int),
  wheel_base: Int,
}

fn outline_of(shape: Shape) -> Outline {
  match shape {
    :hard_case => Outline {
      body: "M35 26h30a9 9 0 0 1 9 9v44a9 9 0 0 1-9 9H35a9 9 0 0 1-9-9V35a9 9 0 0 1 9-9z",
      seams: "M36 35v44M45 35v44M55 35v44M64 35v44",
      handles: "M41 26V9h18v17",
      belt: "M26 58h48",
      knot: (59, 20),
      wheel_base: 16,
    }
    :soft_case => Outline {
      body: "M28 28q22-3 44 0q4 1 4 5q2 26 0 51q0 4-4 4H28q-4 0-4-4q-2-25 0-51q0-4 4-5z",
      seams: "M32 36h36v14H32zM32 57h36v24H32zM32 63h36M61 63v5M32 41h36M39 41v4",
      handles: "M40 27v-4q0-4 4-4h12q4 0 4 4v4",
      belt: "M23 54h54",
      knot: (60, 23),
      wheel_base: 18,
    }
    :trunk => Outline {
      body: "M20 42h60q9 0 9 10v34q0 2-2 2H13q-2 0-2-2V52q0-10 9-10z",
      seams: "M11 56h78M26 42v46M74 42v46M45 52h10v11H45zM11 80h8v8M89 80h-8v8",
      handles: "M41 42v-6h18v6",
      belt: "M35 42v46",
      knot: (59, 38),
      wheel_base: 28,
    }
    :duffel => Outline {
      body: "M24 51q26-5 52 0q15 2 15 20t-14 17H23Q9 89 9 71t15-20z",
      seams: "M23 52q-7 18 0 36M77 52q7 18 0 36M27 58q23-4 46 0M40 68h20v13H40z",
      handles: "M36 50q2-20 14-20t14 20",
      belt: "M68 50v38",
      knot: (61, 39),
      wheel_base: 25,
    }
    :backpack => Outline {
      body: "M50 24q22 0 23 26l1 29q0 9-9 9H35q-9 0-9-9l1-29q1-26 23-26z",
      seams: "M34 50q1-18 16-18t16 18M35 60h30v21H35zM35 67h30M58 67v5",
      handles: "M44 24q0-8 6-8t6 8M28 42q-14 14-3 38M72 42q14 14 3 38",
      belt: "M27 55h46",
      knot: (57, 21),
      wheel_base: 16,
    }
    :box => Outline {
      body: "M17 46l12-12h55v42L72 88H17z",
      seams: "M17 46h55v42M72 46l12-12M40 60V46l12-12M49 60V46l12-12M40 60h9M23 78h12M23 82h8",
      handles: "",
      belt: "M17 68h55l11-11",
      knot: (52, 38),
      wheel_base: 17,
    }
    :golf_bag => Outline {
      body: "M37 29h26l-1 21q11 2 11 11v13q0 8-11 9v5H38z",
      seams: "M37 36h26M38 81h24M62 50v33M44 46h12v26H44z",
      handles: "M43 29V14l-7-3M50 29V7l8-2M57 29V17l8-2M37 40q-16 14 0 34",
      belt: "M37 42h26",
      knot: (62, 32),
      wheel_base: 9,
    }
    :guitar_case => Outline {
      body: "M46 5h8q4 0 4 4v28q11 4 10 15q0 5-2 8q7 6 6 15q-1 13-16 13H44q-15 0-16-13q-1-9 6-15q-2-3-2-8q-1-11 10-15V9q0-4 4-4z",
      seams: "M50 12v28M39 50q0 7 2 11q-7 6-6 14t11 7h8q10 1 11-7t-6-14q2-4 2-11",
      handles: "M69 51q10 4 3 15",
      belt: "M33 60h34",
      knot: (58, 27),
      wheel_base: 11,
    }
  }
}

// The drawing is decoration, so whoever draws it has to name the bag in words too.
pub view BagDrawing(look: Look, is_painted: Bool = true) {
  outline = outline_of(look.shape)

  <svg class="bag" viewBox="0 0 100 100" aria-hidden="true" data-shape={look.shape}>
    <g class="bulk-{look.bulk.name}">
      <g class.on-floor={look.wheels == :zero}>
        <path class="handles" d={outline.handles}/>
        if look.wheels == :four { <Casters base={outline.wheel_base}/> }
        <path
          class="body"
          class.unpainted={not is_painted}
          d={outline.body}
          fill={look.color.paint}
        />
        if look.pattern != :plain {
          <path class="pattern-{look.pattern.name}" d={outline.body}/>
        }
        <path
          class="seams"
          class.pale={is_painted and look.color is :black | :navy}
          d={outline.seams}
        />
        if look.wheels == :two { <Rollers base={outline.wheel_base}/> }
        match look.marker {
          :nothing => {}
          :ribbon => <Ribbon x={outline.knot.0} y={outline.knot.1}/>
          :strap => <Strap line={outline.belt}/>
          :stickers => <Stickers/>
        }
      </g>
    </g>
  </svg>
}

view Casters(base: Int) {
  for x in [46 - base, 54 - base, 46 + base, 54 + base] {
    <circle class="wheel" cx={x} cy="92" r="3.4"/>
  }
}

view Rollers(base: Int) {
  for x in [48 - base, 52 + base] {
    <circle class="wheel" cx={x} cy="89" r="6.4"/>
    <circle class="hub" cx={x} cy="89" r="2.2"/>
  }
}

view Ribbon(x: Int, y: Int) {
  <path
    class="ribbon"
    transform="translate({x} {y})"
    d="M0 0q-12-11-12-2t12 2q12-11 12-2t-12 2l8 13-5 1-3-10-4 10-4-2z"
  />
}

view Strap(line: Literal) {
  <path class="strap" d={line}/>
  <path class="strap-stripe" d={line}/>
}

view Stickers() {
  <g class="stickers">
    <circle cx="45" cy="60" r="6" fill="#ff6b4a"/>
    <path d="M50 66l13 3-2 9-13-3z" fill="#38c6d9"/>
    <path d="M42 70l5 11H36z" fill="#b6e24a"/>
  </g>
}

// The patterns that every drawing refers to. The page draws this once.
pub view Fabrics() {
  <svg class="fabrics" aria-hidden="true">
    <pattern
      id="stripes"
      width="11"
      height="11"
      patternUnits="userSpaceOnUse"
      patternTransform="rotate(45)"
    >
      <path class="print" d="M0 0h4.5v11H0z"/>
      <path class="shade" d="M4.5 0h1.5v11H4.5z"/>
    </pattern>
    <pattern
      id="dots"
      width="11"
      height="11"
      patternUnits="userSpaceOnUse"
      patternTransform="rotate(45)"
    >
      <circle class="shade" cx="5" cy="5" r="3.4"/>
      <circle class="print" cx="5" cy="5" r="2.6"/>
    </pattern>
    <pattern id="checks" width="14" height="14" patternUnits="userSpaceOnUse">
      <path class="print" d="M0 0h7v7H0z"/>
      <path class="shade" d="M7 7h7v7H7z"/>
    </pattern>
  </svg>
}
