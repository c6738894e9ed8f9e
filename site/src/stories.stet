// The cases that were written by hand, in the order that they're played. Chairs count from 0 here,
// and from 1 in the briefs.
import ./mystery { Mystery }
import ./party { away, toward }
import ./room { Room, Setup }

pub const stories: List<Mystery> = [
  Mystery {
    title: "The Cold Shoulder",
    brief: "The Duchess can’t abide detectives, and belongs in chair 5. Where would you have"
      + " to sit to drive her there?",
    habits: [
      away(:detective), toward(:prop(:sherry)), away(:landmark(:window)), toward(:prop(:cat)),
      toward(:landmark(:fire)), toward(:prop(:trifle)),
    ],
    start: Room { seating: [6, 7, 3, 0, 2, 5], setup: Setup { detective: 1, props: [6, 7, 2] } },
    old_seating: [4, 6, 5, 7, 1, 2],
    par: 1,
    thief: :nephew,
    confession: "I only meant to pawn it until Thursday. The horse was a certainty.",
  },
  Mystery {
    title: "A Small Sherry",
    brief: "Nobody minds where you sit tonight, so move an object instead. The Colonel has "
      + "never been known to lose sight of a decanter.",
    habits: [
      toward(:landmark(:fire)), toward(:prop(:cat)), toward(:prop(:sherry)), away(:prop(:cat)),
      toward(:suspect(:colonel)), toward(:prop(:trifle)),
    ],
    start: Room { seating: [2, 4, 0, 7, 5, 1], setup: Setup { detective: 6, props: [7, 5, 3] } },
    old_seating: [7, 5, 1, 0, 2, 3],
    par: 1,
    thief: :bishop,
    confession: "The cathedral roof, you understand. I had prayed for a sign, and the clasp was "
      + "loose.",
  },
  Mystery {
    title: "The Cat Came Back",
    brief: "Two things are out of place, and you may only mend one before each blackout. "
      + "Whatever you change stays changed.",
    habits: [
      toward(:prop(:cat)), away(:detective), toward(:prop(:trifle)), toward(:landmark(:window)),
      away(:suspect(:duchess)), toward(:prop(:sherry)),
    ],
    start: Room { seating: [0, 7, 6, 2, 1, 4], setup: Setup { detective: 3, props: [4, 7, 1] } },
    old_seating: [2, 4, 1, 3, 6, 5],
    par: 2,
    thief: :professor,
    confession: "I wished to prove that the pearls were paste. They weren’t, which made it "
      + "awkward to give them back.",
  },
  Mystery {
    title: "Two for the Fire",
    brief: "When two want the same chair, rank decides, and the loser makes do. A chair that"
      + " you’re sitting in is no use to either.",
    habits: [
      toward(:landmark(:fire)), toward(:landmark(:fire)), toward(:prop(:sherry)),
      toward(:prop(:sherry)), away(:landmark(:window)), toward(:prop(:cat)),
    ],
    start: Room { seating: [3, 4, 6, 1, 2, 7], setup: Setup { detective: 5, props: [1, 4, 0] } },
    old_seating: [7, 6, 5, 0, 4, 3],
    par: 2,
    thief: :actress,
    confession: "It was wasted on that neck, darling. I was rescuing it.",
  },
  Mystery {
    title: "Avoiding the Colonel",
    brief: "The Duchess chooses before the Colonel does, so she flees from where he was, and"
      + " not from where he’s going.",
    habits: [
      away(:suspect(:colonel)), toward(:prop(:trifle)), toward(:prop(:sherry)), toward(:prop(:cat)),
      toward(:detective), toward(:suspect(:actress)),
    ],
    start: Room { seating: [4, 3, 6, 1, 7, 5], setup: Setup { detective: 2, props: [0, 7, 6] } },
    old_seating: [0, 6, 3, 7, 1, 4],
    par: 2,
    thief: :colonel,
    confession: "Spoils of war, sir! The soup had been an act of aggression.",
  },
  Mystery {
    title: "A Mere Trifle",
    brief: "The Actress is hoping for a patron, and the Nephew for no more sermons. Settle "
      + "their betters, and they’ll follow.",
    habits: [
      toward(:prop(:sherry)), away(:prop(:cat)), toward(:prop(:trifle)), away(:detective),
      toward(:suspect(:duchess)), away(:suspect(:bishop)),
    ],
    start: Room { seating: [7, 0, 5, 2, 3, 4], setup: Setup { detective: 6, props: [3, 4, 2] } },
    old_seating: [0, 1, 7, 6, 2, 5],
    par: 3,
    thief: :duchess,
    confession: "One cannot steal one’s own necklace. One can merely claim the insurance.",
  },
  Mystery {
    title: "The Prodigal Nephew",
    brief: "The Nephew wants a loan, and his aunt knows it. He chooses last, so seat him a"
      + " blackout early where he’ll drive her to chair 7.",
    habits: [
      away(:suspect(:nephew)), toward(:prop(:cat)), away(:suspect(:professor)),
      toward(:prop(:trifle)), toward(:detective), toward(:prop(:sherry)),
    ],
    start: Room { seating: [7, 1, 0, 6, 2, 4], setup: Setup { detective: 5, props: [3, 0, 6] } },
    old_seating: [6, 0, 1, 5, 4, 7],
    par: 3,
    thief: :bishop,
    confession: "I was keeping it out of the boy’s reach. In my hat. For some weeks.",
  },
  Mystery {
    title: "The Restless Duchess",
    brief: "Tonight the Duchess finds fault with every chair that she tries, and crosses the"
      + " table whenever she can.",
    habits: [
      away(:suspect(:duchess)), toward(:prop(:sherry)), away(:suspect(:actress)),
      toward(:prop(:cat)), toward(:prop(:trifle)), away(:suspect(:colonel)),
    ],
    start: Room { seating: [7, 3, 5, 2, 6, 4], setup: Setup { detective: 1, props: [7, 6, 2] } },
    old_seating: [3, 1, 7, 5, 4, 0],
    par: 3,
    thief: :professor,
    confession: "It was an experiment, to see whether anyone would notice. I was about to "
      + "publish.",
  },
  Mystery {
    title: "Stage Whispers",
    brief: "The Nephew adores the Actress, and the Bishop mustn’t be seen with her. "
      + "Everything needs moving, and the order matters.",
    habits: [
      toward(:prop(:cat)), away(:suspect(:actress)), toward(:prop(:sherry)), away(:detective),
      toward(:prop(:trifle)), toward(:suspect(:actress)),
    ],
    start: Room { seating: [3, 2, 7, 1, 4, 6], setup: Setup { detective: 0, props: [1, 7, 6] } },
    old_seating: [2, 4, 3, 5, 0, 7],
    par: 4,
    thief: :nephew,
    confession: "She said that she’d marry the man who brought her diamonds. It turns out that "
      + "she was rehearsing.",
  },
  Mystery {
    title: "The Last Course",
    brief: "Old quarrels all round, and only one way through in four. Start from the last "
      + "blackout, and reason backward.",
    habits: [
      away(:suspect(:colonel)), away(:suspect(:professor)), toward(:prop(:sherry)),
      toward(:prop(:cat)), away(:detective), toward(:prop(:trifle)),
    ],
    start: Room { seating: [4, 1, 7, 2, 6, 5], setup: Setup { detective: 3, props: [2, 1, 0] } },
    old_seating: [2, 7, 4, 3, 1, 0],
    par: 4,
    thief: :actress,
    confession: "Ten dinners, and you never once looked at my hands. It was the performance of my"
      + " life.",
  },
]
