// The drawings of a taxi and of the rider, each facing east.

pub view Cab() {
  <path class="beam" d="M36 -19L84 -32V32L36 19z"/>
  <rect class="shadow" x="-40" y="-25" width="80" height="52" rx="15"/>
  <path class="tires" d="M-28 -27h15v54h-15zM14 -27h15v54h-15z"/>
  <rect class="body" x="-39" y="-24" width="78" height="48" rx="13"/>
  <path class="glass" d="M-31 -15q-3 15 0 30l9 4h33l12 -2q6 -17 0 -34l-12 -2h-33z"/>
  <rect class="roof" x="-24" y="-16" width="37" height="32" rx="6"/>
  <path class="roof-arrow" d="M-17 0h21m-8 -9l9 9l-9 9"/>
  <path class="headlights" d="M33 -18l3 6M33 18l3 -6"/>
  <path class="brake-lights" d="M-35 -18l-2 7M-35 18l-2 -7"/>
}

pub view Scooter() {
  <circle class="halo" r="43"/>
  <path class="wheels" d="M-36 0h10M26 0h11"/>
  <path class="frame" d="M-28 -10h30l20 -3q12 13 0 26l-20 -3h-30z"/>
  <path class="handlebars" d="M15 -20q8 20 0 40"/>
  <path class="arms" d="M15 -17l-16 4v26l16 4"/>
  <rect class="box" x="-33" y="-15" width="25" height="30" rx="4"/>
  <path class="strap" d="M-33 0h25"/>
  <circle class="helmet" cx="3" r="11"/>
  <path class="visor" d="M8 -7q6 7 0 14"/>
}
