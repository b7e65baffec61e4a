// Bookings 11 to 20, which have five tracks and eight talks each.
import ../listing { Listing, Track }
import ../vector { Vector }

pub const bookings: List<Listing> = [
  Listing {
    name: "Borrowed Badges",
    par_seconds: 41,
    layout: :lanes,
    start: Vector(10.0, 14.0),
    tracks: [
      Track(:beekeepers, [
        (0, :line, :crystal, "Pollen test"),
        (22, :mingle, :orchard, "Candle craft"),
        (59, :talk, :velvet, "Making a Beeline"),
        (87, :line, :mirror, "Toast and honey"),
        (117, :talk, :clover, "Runny or Set?"),
      ]),
      Track(:beekeepers, [
        (0, :line, :garden, "Flapjacks"),
        (21, :mingle, :rose, "Jar swap"),
        (69, :line, :lounge, "Mead samples"),
        (90, :talk, :velvet, "Wax On, Wax Off"),
      ]),
      Track(:beekeepers, [
        (0, :mingle, :clover, "Sting stories"),
        (32, :talk, :opal, "The Bee's Knees"),
        (91, :mingle, :garden, "Waggle practice"),
      ]),
      Track(:magicians, [
        (0, :line, :orchard, "Autographs"),
        (19, :talk, :velvet, "Misdirection, Left"),
        (46, :mingle, :garden, "Mind reading"),
        (77, :line, :foyer, "Deck signing"),
        (103, :talk, :crystal, "Both Halves Speak"),
      ]),
      Track(:magicians, [
        (0, :mingle, :opal, "Levitation"),
        (19, :line, :lounge, "Spoon return"),
        (45, :talk, :clover, "Thin Air: A Survey"),
        (73, :talk, :rose, "Spoons I Have Bent"),
        (99, :mingle, :lounge, "Coin swap"),
      ]),
    ],
  },
  Listing {
    name: "Against the Current",
    par_seconds: 38,
    layout: :horseshoe,
    start: Vector(12.0, 15.0),
    tracks: [
      Track(:beekeepers, [
        (0, :line, :foyer, "Flapjacks"),
        (18, :talk, :velvet, "Super Duper Supers"),
        (48, :line, :garden, "Honey tasting"),
        (108, :mingle, :rose, "Pollen punch"),
      ]),
      Track(:beekeepers, [
        (0, :mingle, :opal, "Hive mind"),
        (48, :talk, :velvet, "Bonnets and Bees"),
        (90, :talk, :opal, "The Queen's Speech"),
      ]),
      Track(:magicians, [
        (0, :line, :clover, "Autographs"),
        (35, :talk, :rose, "The Floating Voter"),
        (58, :line, :opal, "Lost watches"),
        (84, :mingle, :crystal, "Card corner"),
        (116, :line, :garden, "Mirror polish"),
      ]),
      Track(:magicians, [
        (0, :mingle, :velvet, "Knot circle"),
        (18, :mingle, :foyer, "Dove exercise"),
        (53, :line, :mirror, "Cape pressing"),
        (77, :talk, :clover, "Sleeves: The Debate"),
        (116, :talk, :crystal, "Double Lifts"),
      ]),
      Track(:magicians, [
        (0, :mingle, :lounge, "Trade secrets"),
        (43, :mingle, :clover, "Mind reading"),
        (63, :talk, :rose, "Rabbits Multiply"),
        (103, :talk, :mirror, "Say the Magic Word"),
      ]),
    ],
  },
  Listing {
    name: "The Long Way Round",
    par_seconds: 29,
    layout: :stagger,
    start: Vector(25.0, 12.0),
    tracks: [
      Track(:beekeepers, [
        (0, :line, :lounge, "Wax weigh-in"),
        (56, :mingle, :opal, "Hive mind"),
        (103, :mingle, :mirror, "Royal jelly"),
      ]),
      Track(:beekeepers, [
        (0, :line, :clover, "Honey cake"),
        (34, :mingle, :foyer, "Comb club"),
        (55, :talk, :crystal, "Heather Report"),
        (86, :talk, :rose, "Stung Again"),
      ]),
      Track(:beekeepers, [
        (0, :line, :velvet, "Raffle"),
        (16, :talk, :rose, "Workers' Rights"),
        (42, :talk, :clover, "Jarring Experiences"),
        (92, :mingle, :lounge, "Flower gossip"),
        (117, :talk, :crystal, "Float Like a Bee"),
      ]),
      Track(:magicians, [
        (0, :mingle, :opal, "Knot circle"),
        (29, :talk, :velvet, "Hecklers into Frogs"),
        (68, :talk, :mirror, "The French Drop"),
        (102, :talk, :velvet, "Three Cups, No Ball"),
      ]),
      Track(:magicians, [
        (0, :line, :garden, "Lost watches"),
        (43, :mingle, :orchard, "Dove exercise"),
        (74, :mingle, :velvet, "Juggling"),
        (99, :mingle, :foyer, "Rope tricks"),
      ]),
    ],
  },
  Listing {
    name: "Musical Chairs",
    par_seconds: 44,
    layout: :spine,
    start: Vector(13.0, 16.0),
    tracks: [
      Track(:beekeepers, [
        (0, :line, :orchard, "Sting clinic"),
        (33, :line, :mirror, "Toast and honey"),
        (57, :talk, :crystal, "Propolis Now"),
        (98, :talk, :clover, "Bears: A Warning"),
      ]),
      Track(:beekeepers, [
        (0, :line, :clover, "Mead samples"),
        (16, :line, :opal, "Honey cake"),
        (51, :mingle, :lounge, "Smoker chat"),
        (71, :talk, :clover, "Lord of the Hives"),
        (97, :mingle, :orchard, "Comb club"),
      ]),
      Track(:magicians, [
        (0, :mingle, :rose, "Rope tricks"),
        (22, :mingle, :clover, "Juggling"),
        (44, :talk, :velvet, "Birthday Party Survival"),
        (85, :talk, :opal, "Never Do It Twice"),
        (113, :talk, :rose, "Houdini's Laundry"),
      ]),
      Track(:magicians, [
        (0, :line, :lounge, "Dove rental"),
        (31, :talk, :rose, "Patter Matters"),
        (81, :line, :garden, "Autographs"),
      ]),
      Track(:magicians, [
        (0, :line, :garden, "Saw sharpening"),
        (17, :talk, :velvet, "Up in Smoke"),
        (38, :mingle, :foyer, "Tall tales"),
        (80, :mingle, :lounge, "Trade secrets"),
        (111, :mingle, :mirror, "Mind reading"),
      ]),
    ],
  },
  Listing {
    name: "Fire Drill Weather",
    par_seconds: 43,
    layout: :elbows,
    start: Vector(32.0, 10.0),
    tracks: [
      Track(:beekeepers, [
        (0, :line, :crystal, "Glove sale"),
        (22, :line, :lounge, "Raffle"),
        (43, :line, :garden, "Toast and honey"),
        (87, :talk, :opal, "Spelling Bees"),
        (107, :line, :foyer, "Free seeds"),
      ]),
      Track(:beekeepers, [
        (0, :mingle, :foyer, "Morning buzz"),
        (16, :talk, :clover, "A Taste of Thyme"),
        (42, :talk, :rose, "Rooftop Colonies"),
        (74, :talk, :clover, "The Humble Bumble"),
        (101, :mingle, :crystal, "Jar swap"),
      ]),
      Track(:beekeepers, [
        (0, :mingle, :mirror, "Waggle practice"),
        (37, :line, :crystal, "Honey tasting"),
        (70, :mingle, :orchard, "Royal jelly"),
        (100, :talk, :velvet, "Mead in Moderation"),
      ]),
      Track(:magicians, [
        (0, :mingle, :rose, "Tall tales"),
        (29, :talk, :opal, "Invisible Thread"),
        (58, :talk, :velvet, "Finding the Thread"),
        (90, :mingle, :lounge, "Rope tricks"),
        (113, :talk, :clover, "A Tough Act to Swallow"),
      ]),
      Track(:magicians, [
        (0, :line, :garden, "Wand repair"),
        (34, :line, :foyer, "Dove rental"),
        (82, :line, :mirror, "Fortunes told"),
        (115, :mingle, :orchard, "Mind reading"),
      ]),
    ],
  },
  Listing {
    name: "Mind the Gap",
    par_seconds: 33,
    layout: :tee,
    start: Vector(22.0, 17.0),
    tracks: [
      Track(:beekeepers, [
        (0, :line, :orchard, "Veil mending"),
        (53, :line, :garden, "Honey tasting"),
        (85, :talk, :clover, "Neighbors and Swarms"),
        (112, :mingle, :mirror, "Mead hour"),
      ]),
      Track(:beekeepers, [
        (0, :mingle, :crystal, "Sting stories"),
        (22, :line, :mirror, "Jar return"),
        (44, :talk, :rose, "Forage Ahead"),
        (102, :talk, :opal, "The Second Queen"),
      ]),
      Track(:magicians, [
        (0, :mingle, :rose, "Sleeve talk"),
        (30, :talk, :clover, "The Force Is a Card"),
        (72, :talk, :crystal, "False Bottoms"),
      ]),
      Track(:magicians, [
        (0, :mingle, :garden, "Coin swap"),
        (31, :line, :lounge, "Free carrots"),
        (59, :talk, :velvet, "Glitter Removal"),
        (115, :talk, :clover, "Ta-Da: A History"),
      ]),
      Track(:magicians, [
        (0, :line, :velvet, "Fortunes told"),
        (17, :talk, :opal, "Jokers Wild"),
        (70, :line, :foyer, "Mirror polish"),
        (119, :mingle, :lounge, "Juggling"),
      ]),
    ],
  },
  Listing {
    name: "The Manager's Away",
    par_seconds: 40,
    layout: :gate,
    start: Vector(32.0, 15.0),
    tracks: [
      Track(:beekeepers, [
        (0, :line, :foyer, "Frame sale"),
        (23, :mingle, :mirror, "Candle craft"),
        (63, :line, :foyer, "Sting clinic"),
        (88, :talk, :opal, "Hum Along"),
        (114, :mingle, :clover, "Mead hour"),
      ]),
      Track(:beekeepers, [
        (0, :mingle, :rose, "Seed swap"),
        (34, :talk, :opal, "Larvae Actually"),
        (60, :talk, :velvet, "Dances with Drones"),
        (98, :line, :orchard, "Flapjacks"),
        (121, :mingle, :lounge, "Tea and honey"),
      ]),
      Track(:beekeepers, [
        (0, :line, :crystal, "Free seeds"),
        (47, :talk, :clover, "Cell Division"),
        (74, :talk, :rose, "Pollen Your Weight"),
        (97, :mingle, :crystal, "Smoker chat"),
        (119, :mingle, :foyer, "Waggle practice"),
      ]),
      Track(:magicians, [
        (0, :mingle, :opal, "Trade secrets"),
        (19, :talk, :clover, "Where Did It Go?"),
        (41, :line, :rose, "Dove rental"),
        (63, :line, :crystal, "Autographs"),
        (88, :line, :foyer, "Hat blocking"),
        (118, :talk, :mirror, "Cabinet Reshuffle"),
      ]),
      Track(:magicians, [
        (0, :line, :clover, "Saw sharpening"),
        (19, :mingle, :orchard, "Dove exercise"),
        (74, :line, :clover, "Cloak check"),
        (102, :talk, :rose, "The Reappearing Act"),
      ]),
    ],
  },
  Listing {
    name: "Change at the Foyer",
    par_seconds: 30,
    layout: :screens,
    start: Vector(11.0, 16.0),
    tracks: [
      Track(:beekeepers, [
        (0, :line, :crystal, "Raffle"),
        (19, :talk, :opal, "Gloves Are for Cowards"),
        (46, :talk, :velvet, "In Praise of Gloves"),
        (105, :line, :rose, "Honey cake"),
      ]),
      Track(:beekeepers, [
        (0, :mingle, :garden, "Jar swap"),
        (43, :line, :orchard, "Frame sale"),
        (72, :talk, :mirror, "Skeps for Skeptics"),
        (116, :talk, :crystal, "Let It Bee"),
      ]),
      Track(:magicians, [
        (0, :line, :velvet, "Mirror polish"),
        (27, :mingle, :rose, "Rope tricks"),
        (56, :mingle, :garden, "Dove exercise"),
        (94, :mingle, :foyer, "Knot circle"),
      ]),
      Track(:magicians, [
        (0, :line, :orchard, "Spare keys"),
        (28, :mingle, :lounge, "Mind reading"),
        (59, :talk, :rose, "Hold Your Breath"),
        (102, :talk, :clover, "Rope, Cut and Restored"),
      ]),
      Track(:magicians, [
        (0, :line, :foyer, "Pick a card"),
        (32, :talk, :clover, "Marked Improvement"),
        (89, :talk, :opal, "Pick Any Lock"),
      ]),
    ],
  },
  Listing {
    name: "Rush Hour",
    par_seconds: 36,
    layout: :horseshoe,
    start: Vector(16.0, 17.0),
    tracks: [
      Track(:beekeepers, [
        (0, :line, :clover, "Toast and honey"),
        (17, :talk, :opal, "Honey Laundering"),
        (50, :talk, :rose, "The Waggle Gap"),
        (103, :line, :opal, "Veil mending"),
      ]),
      Track(:beekeepers, [
        (0, :line, :velvet, "Mead samples"),
        (31, :mingle, :orchard, "Waggle practice"),
        (77, :talk, :crystal, "Dandelion Futures"),
        (102, :line, :orchard, "Raffle"),
      ]),
      Track(:beekeepers, [
        (0, :mingle, :foyer, "Veil fitting"),
        (32, :talk, :velvet, "A Hive Divided"),
        (58, :mingle, :lounge, "Seed swap"),
        (90, :talk, :mirror, "Spring Cleaning"),
        (121, :mingle, :garden, "Tea and honey"),
      ]),
      Track(:magicians, [
        (0, :mingle, :rose, "Mind reading"),
        (22, :mingle, :crystal, "Trade secrets"),
        (63, :talk, :velvet, "The Big Reveal"),
        (103, :talk, :rose, "Flash Paper Safety"),
      ]),
      Track(:magicians, [
        (0, :line, :garden, "Spoon return"),
        (20, :mingle, :clover, "Card corner"),
        (78, :mingle, :garden, "Juggling"),
        (116, :talk, :velvet, "Your Watch, Madam"),
      ]),
    ],
  },
  Listing {
    name: "The Summer Crush",
    par_seconds: 42,
    layout: :lanes,
    start: Vector(34.0, 17.0),
    tracks: [
      Track(:beekeepers, [
        (0, :line, :lounge, "Baklava"),
        (48, :mingle, :orchard, "Veil fitting"),
        (77, :line, :lounge, "Candle stall"),
        (97, :mingle, :rose, "Royal jelly"),
      ]),
      Track(:beekeepers, [
        (0, :line, :orchard, "Free seeds"),
        (35, :talk, :velvet, "Bees in the Chimney"),
        (63, :talk, :mirror, "Counting to 50,000"),
        (94, :talk, :clover, "Nuc and Cranny"),
      ]),
      Track(:magicians, [
        (0, :mingle, :foyer, "Knot circle"),
        (19, :talk, :rose, "Reading Small Minds"),
        (42, :line, :garden, "Spoon return"),
        (72, :mingle, :foyer, "Sleeve talk"),
        (122, :talk, :velvet, "Trick or Treatise"),
      ]),
      Track(:magicians, [
        (0, :mingle, :velvet, "Tall tales"),
        (30, :mingle, :crystal, "Trade secrets"),
        (72, :line, :velvet, "Free carrots"),
        (109, :talk, :opal, "Swords and Baskets"),
      ]),
      Track(:magicians, [
        (0, :line, :mirror, "Pick a card"),
        (48, :talk, :rose, "Illusions of Grandeur"),
        (77, :talk, :crystal, "Dealing with Seconds"),
        (127, :line, :mirror, "Rabbit pickup"),
      ]),
    ],
  },
]
