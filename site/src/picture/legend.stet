// A key to the map, drawn with the map's own pieces.
import ./pieces { GapRing }
import ./roads { PriorityMark, TrailMark }
import ./vehicles { Cab }

pub view Legend(has_path: Bool) {
  <ul class="legend" aria-label="Key to the map">
    <Entry meaning="A gap, which drifts backward"><GapRing/></Entry>
    <Entry meaning="This lane wins the crossing"><PriorityMark/></Entry>
    <Entry meaning="Lights on: rolls if you wait">
      <g class="rolling" transform="translate(-14 0) scale(0.9)"><Cab/></g>
    </Entry>
    <Entry meaning="Orange: held up by you"><g class="held"><Cab/></g></Entry>
    if has_path { <Entry meaning="The path so far"><TrailMark/></Entry> }
  </ul>
}

view Entry(meaning: Str, children: view()) {
  <li><svg viewBox="-55 -55 110 110" aria-hidden="true">children()</svg>{meaning}</li>
}
