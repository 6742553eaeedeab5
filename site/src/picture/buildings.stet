// The rooftops and the parks.
import ../streets { Streets }
import ./lots { Feature, Lot, lots_of }
import ./placing { at, square }

const sidewalk = 9

pub view Buildings(streets: Streets) {
  for lot in lots_of(streets) {
    width = lot.width * square - 2 * sidewalk
    height = lot.height * square - 2 * sidewalk
    edge = sidewalk - square / 2
    <g class="lot shade-{lot.shade}" transform={at(lot.corner)}>
      if lot.feature == :park {
        <rect class="lawn" x={edge} y={edge} width={width} height={height} rx="16"/>
      } else {
        <rect class="shadow" x={edge + 4} y={edge + 6} width={width} height={height} rx="7"/>
        <rect class="parapet" x={edge} y={edge} width={width} height={height} rx="7"/>
        <rect
          class="roof"
          x={edge + 6}
          y={edge + 6}
          width={width - 12}
          height={height - 12}
          rx="3"
        />
      }
      <Features lot={lot}/>
    </g>
  }
}

// The lot's feature is in its first square, and a larger lot has something plainer in its last.
view Features(lot: Lot) {
  <g transform="rotate({lot.shade * 90})"><Rooftop feature={lot.feature}/></g>
  if lot.width * lot.height > 1 {
    <g transform="translate({(lot.width - 1) * square} {(lot.height - 1) * square})">
      if lot.feature == :park {
        <Rooftop feature={:park}/>
      } else {
        <rect class="shadow" x="-8" y="-6" width="30" height="24" rx="2"/>
        <rect class="parapet" x="-11" y="-10" width="30" height="24" rx="2"/>
      }
    </g>
  }
}

view Rooftop(feature: Feature) {
  match feature {
    :water_tower => {
      <circle class="shadow" cx="-3" cy="-2" r="18"/>
      <circle class="timber" cx="-6" cy="-6" r="17"/>
      <path class="seam" d="M-23 -6h34M-6 -23v34M-18 -18l24 24M6 -18l-24 24"/>
    }
    :skylight => {
      <rect class="lit" x="-21" y="-14" width="42" height="24" rx="2"/>
      <path class="seam" d="M-7 -14v24M7 -14v24M-21 -2h42"/>
    }
    :vents => {
      <path class="parapet" d="M-25 -22h21v21h-21zM1 -22h21v21h-21z"/>
      <circle class="shadow" cx="-14.5" cy="-11.5" r="7"/>
      <circle class="shadow" cx="11.5" cy="-11.5" r="7"/>
    }
    :solar_panels => {
      <path class="panel" d="M-24 -22h48v18h-48zM-24 2h48v18h-48z"/>
      <path class="seam" d="M-8 -22v18m0 6v18M8 -22v18m0 6v18"/>
    }
    :garden => {
      <rect class="timber" x="-26" y="-25" width="52" height="20" rx="3"/>
      for x in [-15, 0, 15] { <circle class="leaves" cx={x} cy="-15" r="8"/> }
    }
    :park => {
      <Tree x={-14} y={-13} radius={19}/>
      <Tree x={17} y={16} radius={14}/>
    }
  }
}

view Tree(x: Int, y: Int, radius: Int) {
  <circle class="shadow" cx={x + 3} cy={y + 4} r={radius}/>
  <circle class="leaves" cx={x} cy={y} r={radius}/>
  <circle class="crown" cx={x - 3} cy={y - 3} r={radius / 2}/>
}
