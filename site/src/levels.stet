// The twelve rounds of the campaign. notation.stet explains the maps and the routes.
import ./notation
import ./round { Round }

// The route is a shortest one, and each deadline is `slack` moves after it reaches that doorway.
// The tip has to be true on tighter deadlines too.
pub data Level { name: Text, tip: Text, slack: Size, street: Text, route: Text }

// Replays the level's route, which sets its deadlines.
pub fn Level.round(self) -> Round {
  traffic = notation.read_traffic(@street) else panic("{@name} has a malformed map")
  route = notation.read_route(@route) else panic("{@name} has a malformed route")
  Round.of(traffic, route, @slack) else panic("the route of {@name} doesn't deliver")
}

pub const levels: List<Level> = [
  Level {
    name: "First Shift",
    tip: "Reach the three lit doorways. The blue rings are gaps, and they drift backward. If you're boxed in, wait for one to come to you.",
    slack: 12,
    street: """
      ## ## ## ## ## ## ## ## ##
      ## >> >> >. >> >. >> vv ##
      ## ^. ## ## ## ## ## vv ##
      << N^ <. << << << << S< <<
      ## ^^ ## ## ## ## ## vv ##
      ## ^. << << << << <. <@ 1.
      ## ## ## 3. ## ## 2. ## ##
      """,
    route: "..>.<<v^<<<v",
  },
  Level {
    name: "Oncoming",
    tip: "You can ride against the arrows, and hop from one lane to the other, as long as the square is empty.",
    slack: 10,
    street: """
      ## ## ## ## ## ## ## ## ##
      ## ## ## ## ## v. << ## ##
      ## ## ## 3. ## v@ ^. ## ##
      ## vv << << << <. ^^ 2. ##
      ## >> >> >> >> >> ^. ## ##
      ## ## ## ## ## ## 1. ## ##
      ## ## ## ## ## ## ## ## ##
      """,
    route: "vv>v.^^.>.<<.<<^",
  },
  Level {
    name: "Hold the Line",
    tip: "The green lane always wins the crossing. Stand in its way, and the cross street finally gets to move.",
    slack: 15,
    street: """
      ## ## ## 1. v. ## ## ## ##
      ## ## ## ## v@ ## ## ## ##
      ## .. .. .. v. 2. ## ## ##
      ## .. ## ## v. ## ## ## ##
      >> >> >> >> S. >> >> >> >>
      ## 3. ## ## vv ## ## ## ##
      ## ## ## ## vv ## ## ## ##
      """,
    route: "^...<.>vv>.<<<<vvv",
  },
  Level {
    name: "Round the Block",
    tip: "A street that leaves the map comes back on the far side. Its gaps do too, and so can you.",
    slack: 6,
    street: """
      ## ## ## ## vv ## ## ## ##
      ## 1. ## ## v. ## ## ## 2.
      << <. <. << Wv << << << <.
      >> >> >> >@ E. >> >> >> >>
      ## ## ## ## vv ## 3. ## ##
      ## ## ## ## vv ## ## ## ##
      ## ## ## ## vv ## ## ## ##
      """,
    route: ".^<<.^.v<<.^.v<<vv",
  },
  Level {
    name: "Figure Eight",
    tip: "Taxis can't follow you into an alley, so it's a place to let them go by.",
    slack: 5,
    street: """
      ## 3. ## ## 1. ## ## ## ##
      ## >. >> >> v. ## ## ## ##
      ## ^^ ## ## v@ .. .. .. ##
      2. ^^ << << S. << <. << ##
      ## .. ## ## vv ## ## ^^ ##
      ## .. .. .. >> >> >> ^^ ##
      ## ## ## ## ## ## ## ## ##
      """,
    route: "^..^.vv>.<v<<<<>^^^",
  },
  Level {
    name: "The Squeeze",
    tip: "Gaps collect in front of you while you wait. Save some up, and you'll get back out of a doorway sooner.",
    slack: 5,
    street: """
      ## ## ## ## vv ^. ## 2. ##
      ## >> >> >> E. N^ >> vv 3.
      ## ^^ ## ## vv ^^ ## vv ##
      ## ^^ ## 1. vv ^. ## vv ##
      ## ^. ## ## vv ^^ ## vv ##
      ## ^. << << W< N^ << << ##
      ## ## ## ## v@ ^. ## ## ##
      """,
    route: ".>.<.>..^..^^<<>^>^>>^v>",
  },
  Level {
    name: "Old Town",
    tip: "Two loops share two crossings, and each one can choke the other.",
    slack: 4,
    street: """
      ## ## ## ## 3. ## ## ## ## ## ##
      ## >. >> >. >. >> v. ## ## ## ##
      2. ^^ ## ## ## ## vv ## ## ## ##
      ## ^. .. .. vv << S< << << << ##
      ## ^^ ## ## vv ## vv ## ## ^^ ##
      ## ^^ << << W. <@ << .. .. ^^ ##
      ## ## 1. ## vv ## ## ## ## ^^ ##
      ## ## ## ## >. >> >> >> >> ^^ ##
      ## ## ## ## ## ## ## ## ## ## ##
      """,
    route: "..<.<<v.^<^..^^<.>^>>>^",
  },
  Level {
    name: "Four Corners",
    tip: "In a junction this busy, where you stand decides which street moves.",
    slack: 4,
    street: """
      ## ## ## 1. vv ^^ ## ## ## ## ##
      ## ## ## ## vv ^^ ## ## ## ## ##
      ## .. .. .. v@ ^^ ## ## ## ## ##
      ## .. ## ## v. ^^ ## 3. ## ## ##
      << << << << S. N< << << <. << <<
      >> >> >> >> Ev N. >> >> >> >> >.
      ## ## ## ## vv ^^ ## ## ## .. ##
      ## ## ## 2. vv ^^ .. .. .. .. ##
      ## ## ## ## v. ^. ## ## ## ## ##
      """,
    route: "...>.^^<.<.>>^^<<>^>^>>^^",
  },
  Level {
    name: "Market District",
    tip: "Pick the gap that you want, and count the squares until it reaches you.",
    slack: 4,
    street: """
      ## ## vv 1. ## ## ## ^^ ## ## ##
      ## ## vv ## ## ## ## ^^ ## ## ##
      >> >> S. >> >> >> >> N^ >> >> >>
      ## ## vv ## ## .. ## ^^ ## ## ##
      ## ## vv .. .. .. ## ^^ 3. ## ##
      ## ## v. ## ## ## ## ^. ## ## ##
      << <@ W. << << << <. W< << << <<
      >> >> Sv >> >. >. >. N. >> >> >.
      2. ## v. ## ## ## ## ^^ ## ## ##
      """,
    route: ">v...v.v><^^^.<v<v^<<^<<^^>",
  },
  Level {
    name: "Ring Road",
    tip: "An alley is a safe place to wait, but nobody is held up while you're in it.",
    slack: 3,
    street: """
      ## ## ## ## vv ^^ ## ## ## ## ##
      ## >> >. >. S> E. >> >. >> v. ##
      ## ^^ ## ## vv ^^ ## ## ## vv ##
      ## ^^ ## ## vv ^^ 3. ## ## vv ##
      ## ^. .. .. v. ^^ ## ## ## vv ##
      ## ^. ## ## vv ^^ .. .. .. vv ##
      2. ^^ ## ## vv ^^ ## ## ## vv ##
      ## ^^ << <. S< N^ << << << << ##
      ## ## 1. ## v@ ^^ ## ## ## ## ##
      """,
    route: ".^..<<v^<^<>v>>>vvv...vv>>",
  },
  Level {
    name: "The Whirlpool",
    tip: "The two rings turn opposite ways, so their gaps pass each other.",
    slack: 3,
    street: """
      ## ## ## ## ## vv ## ## ## ## ##
      ## ## >. >> >> Sv >. >> vv ## ##
      ## ## ^. vv << Sv << << vv ## ##
      3. ## ^^ vv ## v. ## ^. v. ## ##
      <. << N. S< << Sv << N^ W< << <<
      ## ## ^^ vv ## v. ## ^. v@ ## ##
      ## ## ^. >. >> S. >> ^^ vv ## ##
      ## ## ^^ << << S< <. << <. 1. ##
      ## ## ## 2. ## vv ## ## ## ## ##
      """,
    route: "<..>vv<<<>>>><<<<...<<v^^^<^<<^",
  },
  Level {
    name: "Rush Hour",
    tip: "Twelve crossings, and tight deadlines. Good luck.",
    slack: 3,
    street: """
      ## ## ## ## vv ^@ ## ## ## ## ##
      ## >. >> >. Sv E> >. >> >> vv ##
      ## ^^ ## ## v. ^^ ## ## ## vv ##
      ## ^^ ## ## v. ^. ## 1. ## vv ##
      <. N^ <. << W< N^ << << <. Sv <<
      >> E^ >> >> S. N> >> >> >> E> >>
      ## ^^ ## ## vv ^^ ## ## ## vv ##
      ## ^^ <. << Wv W^ << << << <. 2.
      ## ## ## ## vv ^. ## 3. ## ## ##
      """,
    route: "..<v...>vvv>>^v<<<...>>>>v>vv><<<v",
  },
]
