// The squares that can be clicked: the rider's own to wait, and the four round it to ride.
// The keys and the buttons do the same, for anyone who isn't using a pointer.
import ../traffic { Move, Traffic, all_moves }
import ./placing { at, facing }

pub view Targets(traffic: Traffic, hinted: Move?, on.move: Move) {
  for move in all_moves key move {
    <g
      role="presentation"
      class="target {if move is :go(heading) { heading.name } else { "wait" }}"
      class.open={traffic.allows(move)}
      class.hinted={hinted == move}
      transform={at(traffic.target(move))}
      on.click={on.move(move)}
    >
      <rect x="-48" y="-48" width="96" height="96" rx="16"/>
      if move is :go(heading) and traffic.allows(move) {
        <path transform={facing(heading)} d="M-53 -14l17 14l-17 14z"/>
      }
    </g>
  }
}
