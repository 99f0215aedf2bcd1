// Everyone who might come up behind the van, and what they'll say at the summit.
import json { Json }
import random { Rng }
import ./vehicles { Kind }

// In seconds. Nobody comes near the upper limit, which keeps a damaged save from overflowing.
pub type Patience = Int where 0 < it <= 3600

pub data Driver {
  name: Text,
  kind: Kind,
  patience: Patience,
  errand: Text,
  thanks: Text,
  complaint: Text,
}

pub Driver is Json

// Every trip opens with a motorcycle, a car and a milk truck, so that the gaps grow one step at a
// time, and the wedding party comes halfway through.
pub fn choose_drivers(count: Size, edit rng: Rng) -> List<Driver> {
  require count > openers.size

  var drivers = rng.sample(others, count - openers.size - 1)
  drivers.insert(drivers.size / 3, wedding_party)
  openers + drivers
}

// Those who join a pass of a tour, to make `count` drivers with the ones who are `following` the
// van already. Each pass is dealt from the same shuffled deck, starting where the last one's
// `dealt` cards end, so that someone who has just got past isn't soon behind the van again.
pub fn deal_newcomers(
  count: Size,
  following: [Driver],
  dealt: Size,
  edit rng: Rng,
) -> List<Driver> {
  require count > following.size

  var deck = openers + others + tourists
  rng.shuffle(edit deck)
  cut = dealt % deck.size
  var hand = (deck[cut..] + deck[..cut]).filter(
    driver => not following.any(follower => follower.name == driver.name)
  )
  has_wedding = following.any(follower => follower.kind == :wedding)
  hand.truncate(count - following.size - Int(not has_wedding))
  rng.shuffle(edit hand)
  if not has_wedding { hand.insert(hand.size / 2, wedding_party) }
  hand
}

const openers: List<Driver> = [
  Driver {
    name: "Zuzu",
    kind: :motorcycle,
    patience: 26,
    errand: "Has one hot pizza",
    thanks: "Still bubbling when I got there. You're a legend.",
    complaint: "It's a salad now. A flat, round salad.",
  },
  Driver {
    name: "Dr. Okafor",
    kind: :car,
    patience: 36,
    errand: "Expecting twins, not her own",
    thanks: "I beat both babies to it. One is named after your van.",
    complaint: "The twins arrived before I did, and are doing well at school.",
  },
  Driver {
    name: "Big Ueli",
    kind: :milk_truck,
    patience: 54,
    errand: "Hauling the morning milk",
    thanks: "Fresh to the last churn. There's a bottle on your step for life.",
    complaint: "I set off with milk. I'm delivering Gruyère.",
  },
]

const wedding_party = Driver {
  name: "Ana & Bo",
  kind: :wedding,
  patience: 64,
  errand: "Getting married at the top",
  thanks: "We made it! There's a slice of cake with your name on it.",
  complaint: "You're in every one of our wedding photos. Every one.",
}

const others: List<Driver> = [
  Driver {
    name: "Rex Sterling",
    kind: :roadster,
    patience: 24,
    errand: "Late for being early",
    thanks: "Barely had to lift my foot. Have your people call my people.",
    complaint: "I didn't know that this car had a first gear.",
  },
  Driver {
    name: "Sister Agnes",
    kind: :motorcycle,
    patience: 34,
    errand: "Due to ring the bell",
    thanks: "Bless you, and whatever is holding that van together.",
    complaint: "I've now seen eternity, and it has curtains.",
  },
  Driver {
    name: "Class 4B",
    kind: :bus,
    patience: 46,
    errand: "Thirty children, no toilet",
    thanks: "Thank you, van! We drew you. You're the green potato.",
    complaint: "We sang all 99 bottles. Then we put them back.",
  },
  Driver {
    name: "The Lindqvists",
    kind: :car,
    patience: 42,
    errand: "Catching the last ferry",
    thanks: "We caught the ferry, and we're all still speaking.",
    complaint: "Are we there yet? No. We never will be.",
  },
  Driver {
    name: "Marguerite",
    kind: :milk_truck,
    patience: 50,
    errand: "Cream for the summit café",
    thanks: "Not a drop spilled. Your strudel is on the house.",
    complaint: "Six hundred liters, whipped. By the road.",
  },
  Driver {
    name: "Officer Pym",
    kind: :motorcycle,
    patience: 30,
    errand: "In fairly hot pursuit",
    thanks: "Textbook hand signals. I'll overlook the exhaust.",
    complaint: "The suspect got away. The suspect was a goat.",
  },
  Driver {
    name: "Nonna Pia",
    kind: :car,
    patience: 40,
    errand: "Left the oven on",
    thanks: "Such manners! You're too thin. Come on Sunday.",
    complaint: "I'm ninety-one. I don't have this kind of time.",
  },
  Driver {
    name: "Contessa Vi",
    kind: :roadster,
    patience: 28,
    errand: "Fleeing a dull lunch",
    thanks: "Darling, what a wave. You must teach my butler.",
    complaint: "The lunch caught up with me. On foot.",
  },
  Driver {
    name: "Oompah Band",
    kind: :bus,
    patience: 52,
    errand: "On stage at six",
    thanks: "Our next polka is for you. It's the slow one.",
    complaint: "We had time to learn a second song. Nobody wanted that.",
  },
  Driver {
    name: "Tomasz",
    kind: :car,
    patience: 48,
    errand: "Taking his driving test",
    thanks: "I passed! You, and then the test!",
    complaint: "The examiner fell asleep, and I have to do it again.",
  },
  Driver {
    name: "Gelato Gina",
    kind: :car,
    patience: 30,
    errand: "The freezer has just died",
    thanks: "Every scoop saved. Pistachio is yours forever.",
    complaint: "Can I interest you in forty liters of soup?",
  },
  Driver {
    name: "Old Fritz",
    kind: :motorcycle,
    patience: 44,
    errand: "Racing his knees home",
    thanks: "I had a van like that in 1971. I think it's that one.",
    complaint: "I've overtaken glaciers with less trouble.",
  },
  Driver {
    name: "Prof. Adeyemi",
    kind: :car,
    patience: 38,
    errand: "Has a comet to see",
    thanks: "Saw it! It was nearly as graceful as your wave.",
    complaint: "Never mind. It'll be back in 76 years.",
  },
  Driver {
    name: "Juno",
    kind: :roadster,
    patience: 26,
    errand: "On a first date",
    thanks: "Right on time, with my hair still on. Wish me luck!",
    complaint: "My date has since married.",
  },
  Driver {
    name: "Little Ueli",
    kind: :milk_truck,
    patience: 48,
    errand: "Catching up with Dad",
    thanks: "Dad said you'd be trouble. Dad was wrong!",
    complaint: "I've read your bumper sticker four hundred times.",
  },
  Driver {
    name: "The 4:15",
    kind: :bus,
    patience: 40,
    errand: "Never been late, ever",
    thanks: "Forty years on time, and counting. Good day to you.",
    complaint: "We are now the 5:40. I can't look at my hat.",
  },
  Driver {
    name: "Mika",
    kind: :motorcycle,
    patience: 28,
    errand: "Has the wedding rings",
    thanks: "Rings delivered, and nobody knows I forgot them.",
    complaint: "They used two washers off your van.",
  },
  Driver {
    name: "Mr. Abara",
    kind: :car,
    patience: 44,
    errand: "Returning a library book",
    thanks: "In the slot with a minute to spare. Obliged to you.",
    complaint: "The fine is now more than the library.",
  },
]

// These only turn up on a tour.
const tourists: List<Driver> = [
  Driver {
    name: "Madame Zora",
    kind: :car,
    patience: 38,
    errand: "Foresees being late",
    thanks: "I saw a tall, slow stranger, and he waved.",
    complaint: "I knew that this would happen. It didn't help.",
  },
  Driver {
    name: "Beekeeper Ben",
    kind: :car,
    patience: 32,
    errand: "One of the hives is open",
    thanks: "All forty thousand of us thank you.",
    complaint: "They got out, and they've got there first.",
  },
  Driver {
    name: "Dash Delgado",
    kind: :motorcycle,
    patience: 28,
    errand: "Has a kidney, and not to keep",
    thanks: "Delivered, fitted and running nicely.",
    complaint: "The patient got better by herself, out of boredom.",
  },
  Driver {
    name: "The Night Choir",
    kind: :bus,
    patience: 50,
    errand: "Saving their voices",
    thanks: "Hallelujah, in four parts.",
    complaint: "We've been through the Requiem twice. It's for your clutch.",
  },
  Driver {
    name: "Heidi Senior",
    kind: :milk_truck,
    patience: 52,
    errand: "Yogurt for the monastery",
    thanks: "The brothers broke their silence to say cheers.",
    complaint: "It was a live culture. It has now invented the wheel.",
  },
  Driver {
    name: "Baron von Zoom",
    kind: :roadster,
    patience: 26,
    errand: "Has a bet to win",
    thanks: "Won by a whisker. I'll have the van stuffed for you.",
    complaint: "I've lost the castle. It was a nice castle.",
  },
  Driver {
    name: "Postie Noor",
    kind: :motorcycle,
    patience: 36,
    errand: "Next-day delivery",
    thanks: "Signed, sealed and overtaken.",
    complaint: "These are now last year's Christmas cards.",
  },
  Driver {
    name: "Coach Brandt",
    kind: :bus,
    patience: 44,
    errand: "Has both teams on board",
    thanks: "Kicked off on time. Lovely through ball.",
    complaint: "They played it in the aisle. It went to penalties.",
  },
  Driver {
    name: "Ines & Cello",
    kind: :car,
    patience: 42,
    errand: "The cello has the front seat",
    thanks: "Largo, but with great feeling.",
    complaint: "I've counted rests before, but never that many.",
  },
  Driver {
    name: "Snowman Sven",
    kind: :car,
    patience: 30,
    errand: "Moving a prize ice swan",
    thanks: "Not a feather melted. She says honk.",
    complaint: "First prize, in the puddle class.",
  },
  Driver {
    name: "Agent Nine",
    kind: :roadster,
    patience: 28,
    errand: "Was never here",
    thanks: "This thank-you will destroy itself.",
    complaint: "I've been tailing you for so long that I've had to file a report.",
  },
  Driver {
    name: "Vet Valentina",
    kind: :car,
    patience: 36,
    errand: "Called out to a llama",
    thanks: "He's fine. He spat with joy.",
    complaint: "The llama got up, and came down to meet me.",
  },
  Driver {
    name: "Curdy Kurt",
    kind: :milk_truck,
    patience: 56,
    errand: "Whey behind schedule",
    thanks: "Smooth as butter, and I'd know.",
    complaint: "There's a rind on it now. There's a rind on me.",
  },
  Driver {
    name: "Granny Nitro",
    kind: :motorcycle,
    patience: 32,
    errand: "Bingo starts at seven",
    thanks: "Full house, dearie! I'll knit you a spoiler.",
    complaint: "I finished a cardigan back there. With pockets.",
  },
  Driver {
    name: "The Ramblers",
    kind: :bus,
    patience: 54,
    errand: "Having a day off walking",
    thanks: "First to the tea room, for once!",
    complaint: "Half of us got out and went on ahead.",
  },
  Driver {
    name: "Chef Anatole",
    kind: :roadster,
    patience: 30,
    errand: "Carrying a soufflé",
    thanks: "It's still up! I could kiss your bumper.",
    complaint: "Tonight's special is a pancake.",
  },
  Driver {
    name: "Weatherman Wu",
    kind: :car,
    patience: 44,
    errand: "Keeping ahead of his forecast",
    thanks: "Bright spells, with a warm wave from the front.",
    complaint: "A deep depression, moving slowly uphill.",
  },
  Driver {
    name: "Apprentice Pip",
    kind: :motorcycle,
    patience: 40,
    errand: "Sent out for a long weight",
    thanks: "Back so soon that they had to think of another one.",
    complaint: "Well, I've had it now, haven't I?",
  },
]
