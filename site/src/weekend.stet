// The three days of the double booking.
import ./listing { Listing, Track }
import ./vector { Vector }

pub table Weekday | label: Str | listing: Listing {
  friday          | "Friday"   | friday_listing
  saturday        | "Saturday" | saturday_listing
  sunday          | "Sunday"   | sunday_listing
}

pub table Weekday.hint(self) -> Str {
  :friday   => "Each talk's own audience is going your way."
  :saturday => "Everyone shares one corridor, in both directions."
  :sunday   => "Streams circle the room both ways, and most aren't yours."
}

pub fn Weekday.next(self) -> Weekday? { Weekday.all.get(Int(self) + 1) }

// The breaks are placed so that each talk's audience passes near the microphone before it.
const friday_listing = Listing {
  name: "A small mix-up",
  par_seconds: 40,
  layout: :alcoves,
  start: Vector(12.0, 13.0),
  tracks: [
    Track(:beekeepers, [
      (0, :mingle, :garden, "Morning buzz"),
      (16, :talk, :velvet, "Plan Bee"),
      (44, :mingle, :orchard, "Picnic"),
      (72, :talk, :crystal, "Managing Your Queen"),
    ]),
    Track(:beekeepers, [
      (0, :mingle, :clover, "Veil fitting"),
      (20, :line, :garden, "Honey tasting"),
      (44, :talk, :opal, "Waggle Dance for Two"),
      (66, :mingle, :velvet, "Mead hour"),
    ]),
    Track(:magicians, [
      (0, :line, :lounge, "Cloak check"),
      (30, :talk, :rose, "Is This Your Card?"),
      (66, :line, :opal, "Wand repair"),
      (86, :talk, :mirror, "How to Leave a Party"),
    ]),
    Track(:magicians, [
      (0, :mingle, :crystal, "Close-up coffee"),
      (22, :line, :foyer, "Rabbit pickup"),
      (58, :talk, :clover, "Sawing: The Second Half"),
      (82, :mingle, :rose, "Spirits"),
    ]),
  ],
}

const saturday_listing = Listing {
  name: "Longer partitions",
  par_seconds: 42,
  layout: :corridor,
  start: Vector(33.0, 15.0),
  tracks: [
    Track(:beekeepers, [
      (0, :line, :garden, "Toast and honey"),
      (33, :talk, :velvet, "Smoke Without Mirrors"),
      (55, :line, :foyer, "Candle stall"),
      (75, :talk, :mirror, "A Hive of One's Own"),
      (100, :mingle, :foyer, "Mead hour"),
    ]),
    Track(:beekeepers, [
      (0, :mingle, :clover, "Morning buzz"),
      (30, :mingle, :orchard, "Blossom walk"),
      (62, :talk, :opal, "Drones: What Do They Do?"),
      (84, :line, :garden, "Sting clinic"),
      (118, :talk, :velvet, "The Bee-All and End-All"),
    ]),
    Track(:magicians, [
      (0, :mingle, :lounge, "Cups and balls"),
      (17, :talk, :rose, "Nothing Up My Sleeve"),
      (42, :mingle, :garden, "Dove exercise"),
      (69, :line, :clover, "Pick a card"),
      (89, :talk, :crystal, "Escaping Small Talk"),
      (112, :mingle, :orchard, "Spirits"),
    ]),
    Track(:magicians, [
      (0, :line, :foyer, "Cloak check"),
      (20, :mingle, :lounge, "Close-up coffee"),
      (47, :talk, :clover, "Rabbit Retention"),
      (69, :mingle, :orchard, "Rope tricks"),
      (95, :line, :lounge, "Hat blocking"),
      (122, :mingle, :mirror, "Séance"),
    ]),
    Track(:magicians, [
      (0, :mingle, :crystal, "Coin swap"),
      (24, :line, :mirror, "Deck signing"),
      (50, :mingle, :crystal, "Vanishing lunch"),
      (84, :line, :opal, "Spoon return"),
      (104, :talk, :rose, "I Knew You'd Come"),
    ]),
  ],
}

const sunday_listing = Listing {
  name: "A full house",
  par_seconds: 65,
  layout: :cross,
  start: Vector(11.0, 11.0),
  tracks: [
    Track(:beekeepers, [
      (0, :mingle, :garden, "Morning buzz"),
      (16, :talk, :opal, "Swarms, and This Room"),
      (40, :line, :lounge, "Baklava"),
      (74, :mingle, :clover, "Jar swap"),
      (95, :talk, :rose, "Waxing Lyrical"),
      (118, :mingle, :orchard, "Mead hour"),
    ]),
    Track(:beekeepers, [
      (0, :mingle, :rose, "Veil fitting"),
      (18, :line, :garden, "Honey tasting"),
      (42, :talk, :opal, "Why Hexagons?"),
      (63, :mingle, :foyer, "Royal jelly"),
      (92, :line, :crystal, "Raffle"),
      (118, :talk, :velvet, "Telling the Bees"),
    ]),
    Track(:beekeepers, [
      (0, :line, :mirror, "Day tickets"),
      (24, :mingle, :orchard, "Picnic"),
      (66, :talk, :crystal, "Mite Makes Right"),
      (88, :line, :velvet, "Sting clinic"),
      (110, :mingle, :clover, "Hive mind"),
      (134, :line, :foyer, "Checkout"),
    ]),
    Track(:magicians, [
      (0, :line, :lounge, "Cloak check"),
      (30, :talk, :rose, "Look Over There"),
      (56, :mingle, :garden, "Dove exercise"),
      (106, :talk, :opal, "Levitation on a Budget"),
      (128, :mingle, :mirror, "Spirits"),
    ]),
    Track(:magicians, [
      (0, :mingle, :velvet, "Close-up coffee"),
      (22, :line, :foyer, "Lost watches"),
      (54, :talk, :clover, "There's a Bee in My Hat"),
      (74, :mingle, :lounge, "Vanishing lunch"),
      (130, :talk, :crystal, "The Prestige"),
    ]),
    Track(:magicians, [
      (0, :line, :crystal, "Day tickets"),
      (30, :mingle, :mirror, "Coin swap"),
      (60, :line, :rose, "Wand repair"),
      (82, :talk, :mirror, "Finding Your Assistant"),
      (103, :line, :foyer, "Rabbit return"),
      (126, :mingle, :garden, "Fireworks"),
    ]),
  ],
}
