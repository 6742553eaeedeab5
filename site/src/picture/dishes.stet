// The drawings of the food, about 48 units across, and of the doorways that it's bound for.
import ../ride { Order }
import ../streets { Dish, Heading, Spot, Streets }
import ./placing { at, facing }

pub view Food(dish: Dish) {
  match dish {
    :noodles => {
      <path class="sticks" d="M-2 -4L20 -22M5 -4L24 -17"/>
      <path class="noodles" d="M-16 -2a9 9 0 0 1 18 0M-10 -2a3 3 0 0 1 6 0M3 -6a7 7 0 0 1 12 4"/>
      <path class="bowl" d="M-22 -2h44q-1 15 -13 20v3h-18v-3q-12 -5 -13 -20z"/>
      <path class="bowl-band" d="M-16 6h32"/>
    }
    :pizza => {
      <path class="cheese" d="M-18 -14q18 -9 36 0L0 23z"/>
      <path class="crust" d="M-18 -15q18 -10 36 0"/>
      <circle class="pepperoni" cx="-6" cy="-7" r="4.5"/>
      <circle class="pepperoni" cx="7" cy="-5" r="3.5"/>
      <circle class="pepperoni" cx="0" cy="6" r="4"/>
    }
    :dumplings => {
      <path
        class="dough"
        d="M-22 9q0 -16 16 -22l-1 -6l7 2l7 -2l-1 6q16 6 16 22q0 10 -22 10t-22 -10z"
      />
      <path class="pleats" d="M-4 -10q-6 5 -8 12M0 -9v13M4 -10q6 5 8 12"/>
    }
  }
}

// A doorway shows its dish and the moves that are left, until the order is delivered.
pub view Doorway(streets: Streets, spot: Spot, order: Order, clock: Int) {
  live way_in = Heading.all.first_where(way => streets.ground(streets.next(spot, way)).is_road())

  <g
    class="doorway {order.dish.name}"
    class.served={order.arrival is not none}
    transform={at(spot)}
  >
    <g transform={facing(@way_in else :south)}>
      <path class="spill" d="M46 -30L100 -44V44L46 30z"/>
      <path class="porch" d="M50 -42H-34q-9 0 -9 9v66q0 9 9 9H50"/>
    </g>
    if order.arrival is none {
      <g transform="translate(0 -13)"><Food dish={order.dish}/></g>
      <rect class="tag" x="-24" y="11" width="48" height="28" rx="14"/>
      <text class="moves-left" y="33.5">"{order.deadline - clock}"</text>
    } else {
      <circle class="burst" r="50"/>
      <path class="tick" d="M-15 1l11 11l20 -23"/>
    }
  </g>
}
