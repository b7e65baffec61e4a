// Bookings 1 to 10, which have four tracks and six talks each.
import ../listing { Listing, Track }
import ../vector { Vector }

pub const bookings: List<Listing> = [
  Listing {
    name: "The First Mix-Up",
    par_seconds: 25,
    layout: :screens,
    start: Vector(32.0, 14.0),
    tracks: [
      Track(:beekeepers, [
        (0, :mingle, :lounge, "Jar swap"),
        (16, :talk, :rose, "Hive Talking"),
        (38, :line, :mirror, "Pollen test"),
        (75, :mingle, :crystal, "Flower gossip"),
        (96, :mingle, :velvet, "Tea and honey"),
      ]),
      Track(:beekeepers, [
        (0, :mingle, :garden, "Waggle practice"),
        (30, :talk, :velvet, "To Bee or Not to Bee"),
        (59, :mingle, :clover, "Queen spotting"),
        (88, :mingle, :rose, "Smoker chat"),
      ]),
      Track(:magicians, [
        (0, :line, :clover, "Rabbit pickup"),
        (24, :mingle, :lounge, "Cups and balls"),
        (44, :talk, :rose, "Now You See It"),
        (74, :talk, :opal, "Hat Tricks"),
      ]),
      Track(:magicians, [
        (0, :line, :mirror, "Saw sharpening"),
        (31, :mingle, :garden, "Mind reading"),
        (59, :talk, :velvet, "Now You Don't"),
        (92, :talk, :clover, "Sleight Returns"),
      ]),
    ],
  },
  Listing {
    name: "A Clerical Error",
    par_seconds: 22,
    layout: :lanes,
    start: Vector(32.0, 17.0),
    tracks: [
      Track(:beekeepers, [
        (0, :mingle, :mirror, "Candle craft"),
        (33, :talk, :opal, "Combing Through It"),
        (56, :mingle, :orchard, "Pollen punch"),
        (76, :talk, :mirror, "The Honey Trap"),
      ]),
      Track(:beekeepers, [
        (0, :line, :opal, "Toast and honey"),
        (17, :mingle, :orchard, "Hive mind"),
        (48, :mingle, :rose, "Flower gossip"),
        (89, :mingle, :orchard, "Tea and honey"),
      ]),
      Track(:magicians, [
        (0, :line, :garden, "Rabbit pickup"),
        (25, :line, :velvet, "Spoon return"),
        (62, :talk, :opal, "The Other Hand"),
        (94, :talk, :rose, "Doves: A User's Guide"),
      ]),
      Track(:magicians, [
        (0, :mingle, :clover, "Cups and balls"),
        (19, :talk, :rose, "A Deck of One's Own"),
        (46, :talk, :clover, "Hocus, Then Pocus"),
        (66, :mingle, :foyer, "Tall tales"),
      ]),
    ],
  },
  Listing {
    name: "Crossed Lines",
    par_seconds: 37,
    layout: :gate,
    start: Vector(14.0, 13.0),
    tracks: [
      Track(:beekeepers, [
        (0, :line, :velvet, "Jar return"),
        (29, :talk, :rose, "A Sting in the Tale"),
        (55, :talk, :velvet, "Mind Your Beeswax"),
      ]),
      Track(:beekeepers, [
        (0, :line, :orchard, "Baklava"),
        (16, :talk, :opal, "Pollen Counts"),
        (42, :talk, :clover, "Queen for a Day"),
        (90, :mingle, :garden, "Veil fitting"),
      ]),
      Track(:magicians, [
        (0, :line, :foyer, "Cape pressing"),
        (18, :mingle, :mirror, "Shuffle club"),
        (55, :mingle, :foyer, "Tall tales"),
        (87, :talk, :opal, "Mirrors Without Smoke"),
      ]),
      Track(:magicians, [
        (0, :line, :opal, "Autographs"),
        (16, :mingle, :garden, "Knot circle"),
        (44, :line, :opal, "Wand repair"),
        (73, :talk, :rose, "Wand Ambition"),
        (93, :line, :orchard, "Rabbit return"),
      ]),
    ],
  },
  Listing {
    name: "The Wrong Crowd",
    par_seconds: 23,
    layout: :stagger,
    start: Vector(10.0, 16.0),
    tracks: [
      Track(:beekeepers, [
        (0, :mingle, :crystal, "Royal jelly"),
        (31, :line, :lounge, "Lip balm"),
        (59, :talk, :clover, "Drone Strikes"),
        (87, :talk, :rose, "Buzzwords"),
      ]),
      Track(:beekeepers, [
        (0, :line, :foyer, "Free seeds"),
        (34, :line, :garden, "Mead samples"),
        (73, :line, :foyer, "Toast and honey"),
      ]),
      Track(:magicians, [
        (0, :mingle, :orchard, "Cups and balls"),
        (17, :talk, :velvet, "Cut the Cards"),
        (44, :talk, :opal, "Gone Tomorrow"),
        (68, :line, :crystal, "Hat blocking"),
      ]),
      Track(:magicians, [
        (0, :mingle, :clover, "Juggling"),
        (31, :talk, :rose, "Hare Today"),
        (74, :talk, :opal, "The Missing Link Ring"),
      ]),
    ],
  },
  Listing {
    name: "Two Sets of Keys",
    par_seconds: 27,
    layout: :horseshoe,
    start: Vector(30.0, 13.0),
    tracks: [
      Track(:beekeepers, [
        (0, :mingle, :mirror, "Waggle practice"),
        (16, :talk, :rose, "Frames of Mind"),
        (44, :mingle, :foyer, "Flower gossip"),
        (76, :talk, :crystal, "Swarm Regards"),
      ]),
      Track(:beekeepers, [
        (0, :line, :garden, "Wax weigh-in"),
        (19, :line, :mirror, "Flapjacks"),
        (45, :talk, :rose, "The Birds and the Bees"),
      ]),
      Track(:magicians, [
        (0, :line, :opal, "Cape pressing"),
        (16, :mingle, :lounge, "Levitation"),
        (60, :talk, :velvet, "Abra, Meet Cadabra"),
        (87, :line, :orchard, "Fortunes told"),
      ]),
      Track(:magicians, [
        (0, :line, :orchard, "Cloak check"),
        (30, :talk, :velvet, "Tricks of the Trade"),
        (60, :line, :opal, "Hat blocking"),
        (89, :talk, :mirror, "Palm Reading"),
      ]),
    ],
  },
  Listing {
    name: "Penciled In",
    par_seconds: 24,
    layout: :elbows,
    start: Vector(14.0, 16.0),
    tracks: [
      Track(:beekeepers, [
        (0, :line, :mirror, "Candle stall"),
        (19, :mingle, :clover, "Morning buzz"),
        (46, :talk, :velvet, "Hive and Seek"),
        (88, :talk, :clover, "The Royal Wee"),
      ]),
      Track(:beekeepers, [
        (0, :line, :opal, "Frame sale"),
        (18, :talk, :velvet, "Nectar of the Odds"),
        (45, :mingle, :orchard, "Royal jelly"),
        (74, :talk, :opal, "Sticky Situations"),
      ]),
      Track(:magicians, [
        (0, :mingle, :lounge, "Juggling"),
        (33, :mingle, :opal, "Close-up coffee"),
        (59, :talk, :rose, "Coins Behind Ears"),
      ]),
      Track(:magicians, [
        (0, :mingle, :crystal, "Coin swap"),
        (31, :talk, :rose, "Knots and Crosses"),
        (58, :mingle, :clover, "Vanishing lunch"),
        (87, :mingle, :mirror, "Tall tales"),
      ]),
    ],
  },
  Listing {
    name: "The Other Party",
    par_seconds: 20,
    layout: :spine,
    start: Vector(12.0, 10.0),
    tracks: [
      Track(:beekeepers, [
        (0, :mingle, :crystal, "Tea and honey"),
        (18, :talk, :opal, "Busy Is a Choice"),
        (45, :talk, :clover, "Veiled Remarks"),
        (69, :mingle, :lounge, "Smoker chat"),
      ]),
      Track(:beekeepers, [
        (0, :mingle, :velvet, "Jar swap"),
        (44, :line, :foyer, "Mead samples"),
        (71, :talk, :opal, "Bee Prepared"),
      ]),
      Track(:magicians, [
        (0, :mingle, :clover, "Card corner"),
        (32, :talk, :rose, "Mind the Trapdoor"),
        (58, :mingle, :garden, "Cups and balls"),
        (78, :mingle, :velvet, "Tall tales"),
      ]),
      Track(:magicians, [
        (0, :line, :foyer, "Wand repair"),
        (24, :line, :orchard, "Pick a card"),
        (58, :talk, :rose, "Think of a Number"),
        (84, :talk, :clover, "Not That Number"),
      ]),
    ],
  },
  Listing {
    name: "No Vacancies",
    par_seconds: 22,
    layout: :tee,
    start: Vector(15.0, 11.0),
    tracks: [
      Track(:beekeepers, [
        (0, :mingle, :orchard, "Seed swap"),
        (18, :talk, :velvet, "Brood Awakening"),
        (56, :mingle, :garden, "Pollen punch"),
        (80, :line, :foyer, "Candle stall"),
      ]),
      Track(:beekeepers, [
        (0, :mingle, :crystal, "Tea and honey"),
        (34, :talk, :clover, "Honey, I'm Comb"),
        (60, :talk, :velvet, "The Long Winter Nap"),
        (88, :talk, :mirror, "A Wing and a Prayer"),
      ]),
      Track(:magicians, [
        (0, :line, :garden, "Scarf sale"),
        (23, :mingle, :opal, "Coin swap"),
        (74, :talk, :rose, "The Endless Scarf"),
      ]),
      Track(:magicians, [
        (0, :mingle, :foyer, "Dove exercise"),
        (47, :talk, :rose, "Cape Fear"),
        (71, :mingle, :clover, "Close-up coffee"),
      ]),
    ],
  },
  Listing {
    name: "A Slight Overlap",
    par_seconds: 22,
    layout: :screens,
    start: Vector(10.0, 17.0),
    tracks: [
      Track(:beekeepers, [
        (0, :line, :lounge, "Pollen test"),
        (18, :talk, :velvet, "Six Sides to a Story"),
        (40, :mingle, :foyer, "Comb club"),
        (70, :mingle, :mirror, "Sting stories"),
      ]),
      Track(:beekeepers, [
        (0, :line, :crystal, "Veil mending"),
        (27, :mingle, :opal, "Candle craft"),
        (59, :mingle, :crystal, "Veil fitting"),
        (87, :talk, :opal, "Smoke Signals"),
      ]),
      Track(:magicians, [
        (0, :mingle, :garden, "Coin swap"),
        (19, :line, :orchard, "Spoon return"),
        (46, :talk, :velvet, "Aces High"),
        (74, :talk, :clover, "Volunteers and You"),
      ]),
      Track(:magicians, [
        (0, :line, :clover, "Hat blocking"),
        (33, :talk, :rose, "Shuffling Along"),
        (60, :talk, :opal, "Locked Out Again"),
        (82, :mingle, :garden, "Fireworks"),
      ]),
    ],
  },
  Listing {
    name: "The Spring Rush",
    par_seconds: 36,
    layout: :gate,
    start: Vector(12.0, 15.0),
    tracks: [
      Track(:beekeepers, [
        (0, :mingle, :opal, "Waggle practice"),
        (44, :mingle, :mirror, "Hive mind"),
        (65, :talk, :rose, "Clover and Over"),
        (91, :talk, :opal, "Hive Mortgages"),
      ]),
      Track(:beekeepers, [
        (0, :line, :foyer, "Toast and honey"),
        (42, :line, :lounge, "Honey tasting"),
        (78, :talk, :mirror, "Wasps: Why?"),
      ]),
      Track(:magicians, [
        (0, :mingle, :clover, "Card corner"),
        (18, :talk, :velvet, "Presto Change-o"),
        (49, :talk, :opal, "Top Hat Economics"),
        (90, :line, :orchard, "Free carrots"),
      ]),
      Track(:magicians, [
        (0, :mingle, :velvet, "Mind reading"),
        (16, :mingle, :lounge, "Tall tales"),
        (36, :talk, :clover, "The Vanishing Fee"),
        (60, :mingle, :velvet, "Shuffle club"),
      ]),
    ],
  },
]
