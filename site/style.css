@import "stet/look";

@palette { color: #ff4f9a; gray: cool }

/* It's always night in this city. */
:root {
  color-scheme: dark;
  --asphalt: #191a2c;
  --taxi: #ffc629;
  --rider: #ff4f9a;
  --gap-ring: #5fdcff;
  --priority: #3ddc8c;
  --turn-time: 220ms;
}

body { background: #12132a; }

.noodles { --dish: #bb9bff; }
.pizza { --dish: #ff8f5e; }
.dumplings { --dish: #b9ec6b; }
