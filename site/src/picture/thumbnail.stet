// A small plan of a district, with a dot for each square that can be ridden.
import ../streets { Streets }

pub view Thumbnail(streets: Streets) {
  <svg viewBox="-0.5 -0.5 {streets.width} {streets.height()}" aria-hidden="true">
    for spot in streets.spots() key spot {
      match streets.ground(spot) {
        :building => continue
        :alley => <circle cx={spot.x} cy={spot.y} r="0.18" fill="#ff4f9a"/>
        :lane(_) => <circle cx={spot.x} cy={spot.y} r="0.34" fill="#ffc629"/>
        :crossing(_) => <circle cx={spot.x} cy={spot.y} r="0.4" fill="#3ddc8c"/>
        :doorway(_) => <circle cx={spot.x} cy={spot.y} r="0.45" fill="white"/>
      }
    }
  </svg>
}
