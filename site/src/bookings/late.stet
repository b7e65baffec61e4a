// Bookings 21 to 30, which have six tracks and ten talks each.
import ../listing { Listing, Track }
import ../vector { Vector }

pub const bookings: List<Listing> = [
  Listing {
    name: "Standing Room Only",
    par_seconds: 39,
    layout: :stagger,
    start: Vector(20.0, 16.0),
    tracks: [
      Track(:beekeepers, [
        (0, :mingle, :opal, "Jar swap"),
        (16, :talk, :rose, "Hive Five"),
        (72, :talk, :mirror, "Guard Duty"),
        (133, :line, :crystal, "Veil mending"),
      ]),
      Track(:beekeepers, [
        (0, :line, :mirror, "Lip balm"),
        (16, :mingle, :opal, "Candle craft"),
        (45, :talk, :clover, "Extracting the Truth"),
        (68, :line, :lounge, "Jar return"),
        (118, :line, :clover, "Honey tasting"),
      ]),
      Track(:beekeepers, [
        (0, :line, :foyer, "Pollen test"),
        (31, :talk, :velvet, "The Sweet Spot"),
        (58, :talk, :opal, "Flight Paths"),
        (86, :talk, :rose, "A Drone's Diary"),
        (124, :mingle, :garden, "Seed swap"),
      ]),
      Track(:magicians, [
        (0, :line, :garden, "Saw sharpening"),
        (39, :line, :orchard, "Rabbit pickup"),
        (75, :line, :clover, "Free carrots"),
        (114, :talk, :velvet, "A Bird in the Hat"),
        (141, :talk, :mirror, "Levity and Gravity"),
      ]),
      Track(:magicians, [
        (0, :mingle, :velvet, "Sleeve talk"),
        (26, :mingle, :lounge, "Knot circle"),
        (60, :mingle, :velvet, "Tall tales"),
        (101, :talk, :opal, "Silk Roads"),
        (147, :mingle, :foyer, "Card corner"),
      ]),
      Track(:magicians, [
        (0, :line, :rose, "Spoon return"),
        (16, :mingle, :crystal, "Mind reading"),
        (67, :mingle, :garden, "Juggling"),
        (102, :line, :orchard, "Cloak check"),
        (128, :talk, :rose, "The Sponge Ball Years"),
      ]),
    ],
  },
  Listing {
    name: "Elbow to Elbow",
    par_seconds: 56,
    layout: :elbows,
    start: Vector(12.0, 13.0),
    tracks: [
      Track(:beekeepers, [
        (0, :line, :opal, "Baklava"),
        (45, :mingle, :velvet, "Flower gossip"),
        (105, :talk, :clover, "Mostly Mites"),
        (135, :talk, :rose, "Moving House by Night"),
      ]),
      Track(:beekeepers, [
        (0, :mingle, :foyer, "Royal jelly"),
        (47, :line, :clover, "Candle stall"),
        (100, :mingle, :garden, "Tea and honey"),
        (130, :mingle, :crystal, "Hive mind"),
      ]),
      Track(:beekeepers, [
        (0, :mingle, :clover, "Morning buzz"),
        (17, :talk, :velvet, "Lavender Lessons"),
        (41, :line, :mirror, "Hive auction"),
        (62, :line, :foyer, "Raffle"),
        (114, :mingle, :opal, "Smoker chat"),
        (148, :talk, :clover, "The Lost Swarm"),
      ]),
      Track(:magicians, [
        (0, :mingle, :rose, "Shuffle club"),
        (31, :mingle, :lounge, "Cups and balls"),
        (89, :talk, :opal, "Behind the Curtain"),
        (111, :mingle, :lounge, "Close-up coffee"),
      ]),
      Track(:magicians, [
        (0, :mingle, :orchard, "Sleeve talk"),
        (46, :talk, :opal, "Card Sharks"),
        (75, :talk, :rose, "A Wand for All Seasons"),
        (120, :talk, :velvet, "The Elephant Has Left"),
        (145, :mingle, :foyer, "Levitation"),
      ]),
      Track(:magicians, [
        (0, :mingle, :garden, "Dove exercise"),
        (32, :talk, :rose, "Insuring the Saw"),
        (62, :talk, :mirror, "Don't Look Down"),
        (118, :mingle, :orchard, "Séance"),
        (145, :mingle, :garden, "Tall tales"),
      ]),
    ],
  },
  Listing {
    name: "The Overflow",
    par_seconds: 52,
    layout: :spine,
    start: Vector(34.0, 17.0),
    tracks: [
      Track(:beekeepers, [
        (0, :mingle, :crystal, "Flower gossip"),
        (37, :mingle, :orchard, "Seed swap"),
        (96, :mingle, :mirror, "Sting stories"),
        (144, :mingle, :garden, "Candle craft"),
      ]),
      Track(:beekeepers, [
        (0, :mingle, :lounge, "Pollen punch"),
        (34, :talk, :rose, "Sugar, Sugar"),
        (55, :mingle, :crystal, "Smoker chat"),
        (105, :talk, :clover, "Bee Space"),
        (134, :line, :lounge, "Jar return"),
      ]),
      Track(:beekeepers, [
        (0, :mingle, :opal, "Hive mind"),
        (19, :talk, :clover, "Queen Excluders"),
        (75, :talk, :velvet, "Candle Power"),
        (99, :mingle, :orchard, "Comb club"),
        (147, :talk, :opal, "Good Vibrations"),
      ]),
      Track(:magicians, [
        (0, :mingle, :foyer, "Levitation"),
        (24, :mingle, :mirror, "Trade secrets"),
        (61, :talk, :rose, "Keep the Change"),
        (84, :line, :opal, "Dove rental"),
        (134, :talk, :clover, "Stacking the Deck"),
      ]),
      Track(:magicians, [
        (0, :mingle, :mirror, "Cups and balls"),
        (24, :mingle, :garden, "Mind reading"),
        (47, :talk, :velvet, "Quick Change"),
        (67, :line, :foyer, "Deck signing"),
        (120, :mingle, :velvet, "Close-up coffee"),
      ]),
      Track(:magicians, [
        (0, :line, :clover, "Cloak check"),
        (19, :mingle, :velvet, "Knot circle"),
        (45, :mingle, :lounge, "Juggling"),
        (90, :talk, :rose, "You Are Getting Sleepy"),
        (118, :talk, :crystal, "Wake Up, Please"),
      ]),
    ],
  },
  Listing {
    name: "Smoke and Swarms",
    par_seconds: 39,
    layout: :screens,
    start: Vector(33.0, 16.0),
    tracks: [
      Track(:beekeepers, [
        (0, :line, :rose, "Hive auction"),
        (18, :line, :clover, "Lip balm"),
        (45, :talk, :opal, "Apiary Etiquette"),
        (71, :line, :crystal, "Mead samples"),
        (108, :line, :garden, "Toast and honey"),
      ]),
      Track(:beekeepers, [
        (0, :line, :opal, "Raffle"),
        (32, :talk, :velvet, "Ivy League"),
        (59, :line, :orchard, "Baklava"),
        (85, :talk, :velvet, "Foundation Studies"),
        (105, :line, :foyer, "Honey cake"),
      ]),
      Track(:beekeepers, [
        (0, :line, :crystal, "Jar return"),
        (30, :line, :lounge, "Flapjacks"),
        (59, :talk, :clover, "Comb Over"),
        (114, :talk, :mirror, "Labels That Stick"),
      ]),
      Track(:magicians, [
        (0, :mingle, :lounge, "Dove exercise"),
        (19, :line, :orchard, "Rabbit pickup"),
        (51, :line, :rose, "Fortunes told"),
        (74, :line, :lounge, "Autographs"),
        (101, :talk, :rose, "A Knot Too Far"),
        (128, :talk, :opal, "Escape Clauses"),
      ]),
      Track(:magicians, [
        (0, :mingle, :mirror, "Coin swap"),
        (19, :talk, :rose, "Black Art, White Gloves"),
        (45, :line, :garden, "Mirror polish"),
        (103, :line, :orchard, "Cloak check"),
      ]),
      Track(:magicians, [
        (0, :mingle, :foyer, "Rope tricks"),
        (40, :line, :mirror, "Deck signing"),
        (72, :talk, :opal, "The Thumb Tip Diaries"),
        (105, :mingle, :velvet, "Knot circle"),
        (144, :talk, :clover, "Open Sesame"),
      ]),
    ],
  },
  Listing {
    name: "Every Chair Taken",
    par_seconds: 44,
    layout: :tee,
    start: Vector(29.0, 12.0),
    tracks: [
      Track(:beekeepers, [
        (0, :line, :foyer, "Hive auction"),
        (30, :talk, :crystal, "The Wax Moth Cometh"),
        (93, :line, :lounge, "Sting clinic"),
        (147, :talk, :rose, "Borage Against Boredom"),
      ]),
      Track(:beekeepers, [
        (0, :mingle, :orchard, "Morning buzz"),
        (19, :mingle, :velvet, "Flower gossip"),
        (43, :mingle, :rose, "Veil fitting"),
        (99, :mingle, :orchard, "Pollen punch"),
        (146, :mingle, :garden, "Candle craft"),
      ]),
      Track(:beekeepers, [
        (0, :mingle, :rose, "Hive mind"),
        (16, :talk, :clover, "Much Abuzz"),
        (57, :mingle, :mirror, "Sting stories"),
        (84, :line, :velvet, "Pollen test"),
        (104, :line, :opal, "Frame sale"),
        (132, :talk, :velvet, "Sweet Nothings"),
      ]),
      Track(:magicians, [
        (0, :line, :opal, "Saw sharpening"),
        (58, :talk, :clover, "Fifty-Two Pickup"),
        (87, :talk, :mirror, "Chains of Thought"),
        (116, :talk, :clover, "Mostly Magnets"),
      ]),
      Track(:magicians, [
        (0, :mingle, :crystal, "Knot circle"),
        (20, :mingle, :orchard, "Coin swap"),
        (43, :talk, :velvet, "Close, Sesame"),
        (81, :mingle, :garden, "Tall tales"),
        (132, :mingle, :foyer, "Cups and balls"),
      ]),
      Track(:magicians, [
        (0, :line, :lounge, "Autographs"),
        (17, :line, :garden, "Cloak check"),
        (73, :talk, :opal, "The Rabbit's View"),
        (102, :talk, :crystal, "Is It in Your Pocket?"),
        (146, :line, :mirror, "Scarf sale"),
      ]),
    ],
  },
  Listing {
    name: "Cross Purposes",
    par_seconds: 34,
    layout: :lanes,
    start: Vector(14.0, 12.0),
    tracks: [
      Track(:beekeepers, [
        (0, :line, :rose, "Glove sale"),
        (18, :line, :orchard, "Mead samples"),
        (69, :talk, :opal, "The Last Jar"),
        (98, :talk, :velvet, "Judging by the Jar"),
      ]),
      Track(:beekeepers, [
        (0, :mingle, :clover, "Queen spotting"),
        (16, :talk, :velvet, "Hive Inspections"),
        (42, :talk, :opal, "Out of Office Bees"),
        (63, :mingle, :mirror, "Royal jelly"),
        (85, :line, :crystal, "Wax weigh-in"),
        (115, :line, :foyer, "Pollen test"),
      ]),
      Track(:beekeepers, [
        (0, :line, :lounge, "Jar return"),
        (55, :talk, :clover, "Wings over Water"),
        (82, :talk, :rose, "Of Mice and Hives"),
        (105, :mingle, :garden, "Candle craft"),
      ]),
      Track(:magicians, [
        (0, :mingle, :mirror, "Card corner"),
        (16, :line, :opal, "Deck signing"),
        (40, :mingle, :foyer, "Levitation"),
        (60, :line, :lounge, "Spare keys"),
        (114, :line, :rose, "Dove rental"),
        (137, :mingle, :orchard, "Trade secrets"),
      ]),
      Track(:magicians, [
        (0, :mingle, :crystal, "Knot circle"),
        (29, :talk, :clover, "The Lady Reappears"),
        (55, :mingle, :velvet, "Juggling"),
        (92, :mingle, :mirror, "Coin swap"),
        (124, :talk, :opal, "Twins: No Comment"),
      ]),
      Track(:magicians, [
        (0, :line, :foyer, "Wand repair"),
        (18, :mingle, :mirror, "Close-up coffee"),
        (46, :mingle, :rose, "Vanishing lunch"),
        (80, :mingle, :orchard, "Fireworks"),
        (111, :talk, :clover, "Spellcheck"),
        (137, :talk, :rose, "Conjuring a Crowd"),
      ]),
    ],
  },
  Listing {
    name: "The Perfect Swarm",
    par_seconds: 59,
    layout: :gate,
    start: Vector(34.0, 13.0),
    tracks: [
      Track(:beekeepers, [
        (0, :line, :foyer, "Flapjacks"),
        (18, :line, :crystal, "Veil mending"),
        (42, :mingle, :clover, "Waggle practice"),
        (87, :talk, :velvet, "Early to Buzz"),
        (116, :mingle, :lounge, "Jar swap"),
        (144, :line, :velvet, "Lip balm"),
      ]),
      Track(:beekeepers, [
        (0, :line, :garden, "Wax weigh-in"),
        (18, :mingle, :velvet, "Tea and honey"),
        (74, :mingle, :mirror, "Seed swap"),
        (131, :talk, :clover, "A Field Guide to Fuzz"),
      ]),
      Track(:beekeepers, [
        (0, :mingle, :velvet, "Hive mind"),
        (17, :talk, :rose, "Bees on a Train"),
        (63, :line, :foyer, "Sting clinic"),
        (115, :talk, :opal, "Do Bees Sleep?"),
        (145, :line, :rose, "Hive auction"),
      ]),
      Track(:magicians, [
        (0, :line, :orchard, "Spoon return"),
        (27, :mingle, :foyer, "Sleeve talk"),
        (58, :talk, :opal, "Crystal Clear"),
        (100, :talk, :rose, "Sawdust Memories"),
        (144, :talk, :crystal, "A Trunk Call"),
      ]),
      Track(:magicians, [
        (0, :mingle, :rose, "Cups and balls"),
        (16, :line, :lounge, "Saw sharpening"),
        (45, :talk, :mirror, "Bending the Truth"),
        (74, :talk, :rose, "The Ambitious Card"),
        (96, :line, :crystal, "Rabbit return"),
        (141, :line, :foyer, "Fortunes told"),
      ]),
      Track(:magicians, [
        (0, :mingle, :mirror, "Dove exercise"),
        (32, :talk, :opal, "Eggs from Nowhere"),
        (54, :mingle, :orchard, "Coin swap"),
        (101, :line, :garden, "Free carrots"),
      ]),
    ],
  },
  Listing {
    name: "Hats and Hives",
    par_seconds: 48,
    layout: :horseshoe,
    start: Vector(24.0, 9.0),
    tracks: [
      Track(:beekeepers, [
        (0, :line, :velvet, "Sting clinic"),
        (19, :talk, :mirror, "Requeen for a Dream"),
        (77, :line, :orchard, "Baklava"),
        (138, :mingle, :garden, "Seed swap"),
      ]),
      Track(:beekeepers, [
        (0, :line, :clover, "Raffle"),
        (50, :mingle, :rose, "Pollen punch"),
        (103, :talk, :mirror, "Solitary Cousins"),
        (146, :talk, :opal, "The Angry Hive"),
      ]),
      Track(:beekeepers, [
        (0, :mingle, :lounge, "Smoker chat"),
        (50, :talk, :clover, "The Nectar Flow"),
        (75, :line, :garden, "Flapjacks"),
        (108, :line, :velvet, "Candle stall"),
        (150, :line, :mirror, "Glove sale"),
      ]),
      Track(:magicians, [
        (0, :mingle, :mirror, "Shuffle club"),
        (18, :line, :foyer, "Hat blocking"),
        (60, :line, :velvet, "Saw sharpening"),
        (90, :talk, :crystal, "It's All in the Wrist"),
        (146, :line, :rose, "Rabbit return"),
      ]),
      Track(:magicians, [
        (0, :mingle, :rose, "Juggling"),
        (35, :talk, :crystal, "Hats Off"),
        (77, :talk, :clover, "The Torn Newspaper"),
        (117, :talk, :opal, "Charm School"),
        (142, :mingle, :orchard, "Dove exercise"),
      ]),
      Track(:magicians, [
        (0, :line, :orchard, "Deck signing"),
        (17, :mingle, :garden, "Rope tricks"),
        (63, :talk, :opal, "Sequins of Events"),
        (88, :line, :lounge, "Pick a card"),
        (132, :talk, :clover, "One Ahead"),
      ]),
    ],
  },
  Listing {
    name: "The Late Checkout",
    par_seconds: 57,
    layout: :stagger,
    start: Vector(19.0, 12.0),
    tracks: [
      Track(:beekeepers, [
        (0, :mingle, :orchard, "Blossom walk"),
        (31, :mingle, :clover, "Sting stories"),
        (55, :talk, :velvet, "Tea with the Queen"),
        (92, :mingle, :garden, "Jar swap"),
        (113, :talk, :rose, "An Ounce of Pollen"),
        (140, :line, :foyer, "Hive auction"),
      ]),
      Track(:beekeepers, [
        (0, :mingle, :foyer, "Tea and honey"),
        (60, :line, :garden, "Honey tasting"),
        (84, :talk, :opal, "Home Sweet Comb"),
        (137, :mingle, :lounge, "Flower gossip"),
      ]),
      Track(:beekeepers, [
        (0, :mingle, :velvet, "Queen spotting"),
        (20, :mingle, :lounge, "Waggle practice"),
        (50, :mingle, :mirror, "Comb club"),
        (95, :line, :orchard, "Wax weigh-in"),
        (141, :talk, :opal, "Sixty Pounds a Box"),
      ]),
      Track(:magicians, [
        (0, :mingle, :opal, "Levitation"),
        (16, :talk, :crystal, "Smoke Alarms"),
        (69, :talk, :clover, "Curtain Calls"),
        (101, :line, :crystal, "Mirror polish"),
        (128, :talk, :mirror, "A Brief Illusion"),
      ]),
      Track(:magicians, [
        (0, :mingle, :garden, "Shuffle club"),
        (17, :line, :mirror, "Rabbit pickup"),
        (42, :talk, :rose, "Poof of Concept"),
        (72, :line, :crystal, "Wand repair"),
        (97, :talk, :mirror, "Dove Tales"),
        (126, :mingle, :clover, "Card corner"),
      ]),
      Track(:magicians, [
        (0, :mingle, :rose, "Coin swap"),
        (29, :talk, :velvet, "The Queen of Clubs"),
        (52, :mingle, :lounge, "Sleeve talk"),
        (94, :line, :foyer, "Autographs"),
        (135, :mingle, :crystal, "Cups and balls"),
      ]),
    ],
  },
  Listing {
    name: "The Grand Finale",
    par_seconds: 44,
    layout: :elbows,
    start: Vector(32.0, 13.0),
    tracks: [
      Track(:beekeepers, [
        (0, :mingle, :mirror, "Smoker chat"),
        (18, :talk, :rose, "Swarm Front"),
        (60, :talk, :opal, "Linden Calling"),
        (89, :talk, :clover, "Bee Beards"),
        (114, :line, :foyer, "Mead samples"),
        (144, :talk, :velvet, "All Abuzz About Acacia"),
      ]),
      Track(:beekeepers, [
        (0, :line, :crystal, "Free seeds"),
        (33, :talk, :velvet, "Where's My Hive Tool?"),
        (84, :mingle, :garden, "Veil fitting"),
        (149, :mingle, :rose, "Queen spotting"),
      ]),
      Track(:beekeepers, [
        (0, :line, :lounge, "Honey tasting"),
        (47, :talk, :clover, "Painting the Queen"),
        (87, :mingle, :foyer, "Jar swap"),
        (113, :line, :velvet, "Glove sale"),
        (138, :mingle, :orchard, "Comb club"),
      ]),
      Track(:magicians, [
        (0, :mingle, :velvet, "Shuffle club"),
        (19, :mingle, :opal, "Knot circle"),
        (55, :mingle, :lounge, "Dove exercise"),
        (75, :talk, :rose, "Great Escapations"),
        (102, :talk, :crystal, "The Wand in the Willows"),
        (128, :mingle, :opal, "Levitation"),
      ]),
      Track(:magicians, [
        (0, :mingle, :opal, "Tall tales"),
        (18, :mingle, :clover, "Close-up coffee"),
        (46, :line, :orchard, "Hat blocking"),
        (85, :mingle, :mirror, "Sleeve talk"),
        (115, :talk, :clover, "Gone with the Wand"),
      ]),
      Track(:magicians, [
        (0, :mingle, :rose, "Rope tricks"),
        (17, :mingle, :foyer, "Trade secrets"),
        (39, :line, :garden, "Scarf sale"),
        (75, :mingle, :crystal, "Séance"),
        (102, :mingle, :opal, "Cups and balls"),
        (128, :talk, :crystal, "A Tale of Two Rabbits"),
      ]),
    ],
  },
]
