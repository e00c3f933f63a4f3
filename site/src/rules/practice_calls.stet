// The radio calls of the practice night, in order.
import ./reports { Report }

// `minute` counts from the closure, and `report` is the right way to log the call.
pub data Call { minute: Int, words: Text, report: Report, tip: Text = "" }

pub const calls: List<Call> = [
  Call {
    minute: 0,
    words: "Control, Alpha. Four of us at the west portal, on foot.",
    report: :count_in("Alpha", 4, :on_foot, :west),
    tip: "Press Count a crew in. For any call, you can also let the board log it for you.",
  },
  Call {
    minute: 2,
    words: "Bravo here. Three electricians at the east portal, on foot.",
    report: :count_in("Bravo", 3, :on_foot, :east),
  },
  Call {
    minute: 9,
    words: "Alpha. N1 walked eastbound, and it's clear.",
    report: :sweep("Alpha", :n1, :north_1),
    tip: "Tap Alpha, and then N1 eastbound.",
  },
  Call {
    minute: 10,
    words: "Bravo. We're in S4, at the broken lamp.",
    report: :position("Bravo", :within(:s4), :stated([:east, :south_4])),
    tip: "Tap Bravo, and then S4 on the plan.",
  },
  Call {
    minute: 11,
    words: "Bravo. Setting down a generator.",
    report: :set_down("Bravo", "Generator"),
    tip: "No sweep of S4 can hold until it's picked up again.",
  },
  Call {
    minute: 12,
    words: "Alpha. Two of us are splitting off as Charlie.",
    report: :split("Alpha", "Charlie", 2, :on_foot),
    tip: "The number inside stays at seven.",
  },
  Call {
    minute: 14,
    words: "Charlie. P1 swept southbound.",
    report: :sweep("Charlie", :p1, :south_1),
    tip: "They went through its doors, so those count as open until someone says that they're shut.",
  },
  Call { minute: 21, words: "Alpha. N2 swept eastbound.", report: :sweep("Alpha", :n2, :north_2) },
  Call { minute: 30, words: "Alpha. N3 swept eastbound.", report: :sweep("Alpha", :n3, :north_3) },
  Call { minute: 39, words: "Alpha. N4 swept eastbound.", report: :sweep("Alpha", :n4, :north_4) },
  Call {
    minute: 41,
    words: "Alpha. We're at P… [static] …one north.",
    report: :position("Alpha", :at(:north_4), :stated([])),
    tip: "Tap P1 north to see the board question it. They really said P4, so don't log it, and press Still there.",
  },
  Call {
    minute: 43,
    words: "Charlie. Still at P1 south. Our lamps are playing up.",
    report: :position("Charlie", :at(:south_1), :stated([])),
  },
  Call {
    minute: 49,
    words: "Charlie, at the west portal. Our lamps died, and we can't say which way we came.",
    report: :position("Charlie", :at(:west), :unknown),
    tip: "Tick Unsure of their route, and tap the portal. Every sweep that they had time to reach is canceled.",
  },
  Call {
    minute: 51,
    words: "Alpha. N5 swept eastbound. It's snowing out here.",
    report: :sweep("Alpha", :n5, :east),
  },
  Call {
    minute: 53,
    words: "Bravo. Lamp's mended, and we've picked up the generator.",
    report: :pick_up("Bravo", "Generator"),
  },
  Call {
    minute: 55,
    words: "Bravo. At P4 south, straight along S4.",
    report: :position("Bravo", :at(:south_4), :stated([:south_4])),
    tip: "They've been quiet long enough to have gone right round, so the board asks which way.",
  },
  Call {
    minute: 56,
    words: "Bravo. Opening the doors of P4.",
    report: :doors(:p4, true),
    tip: "Tap the door beside P4.",
  },
  Call { minute: 58, words: "Bravo. P4 swept northbound.", report: :sweep("Bravo", :p4, :north_4) },
  Call { minute: 59, words: "Bravo. P4 is shut behind us.", report: :doors(:p4, false) },
  Call {
    minute: 61,
    words: "Bravo. We're in N5, heading home.",
    report: :position("Bravo", :within(:n5), :stated([:north_4])),
    tip: "Alpha has just swept N5. Entering it cancels that.",
  },
  Call {
    minute: 68,
    words: "Bravo. Sorry about that. N5 swept again, eastbound.",
    report: :sweep("Bravo", :n5, :east),
  },
  Call {
    minute: 70,
    words: "Bravo. All three of us are out. Good night.",
    report: :count_out("Bravo"),
  },
  Call { minute: 80, words: "Alpha. S5 swept westbound.", report: :sweep("Alpha", :s5, :south_4) },
  Call {
    minute: 82,
    words: "Charlie, with new lamps. N1 swept eastbound.",
    report: :sweep("Charlie", :n1, :north_1),
  },
  Call { minute: 89, words: "Alpha. S4 swept westbound.", report: :sweep("Alpha", :s4, :south_3) },
  Call {
    minute: 91,
    words: "Charlie. N2 swept eastbound.",
    report: :sweep("Charlie", :n2, :north_2),
  },
  Call { minute: 92, words: "Alpha. P3 swept northbound.", report: :sweep("Alpha", :p3, :north_3) },
  Call {
    minute: 94,
    words: "Alpha. P3 swept southbound too.",
    report: :sweep("Alpha", :p3, :south_3),
    tip: "Just walking back would have canceled their own sweep.",
  },
  Call { minute: 95, words: "Alpha. P3 is shut.", report: :doors(:p3, false) },
  Call {
    minute: 96,
    words: "Charlie. P2 swept southbound.",
    report: :sweep("Charlie", :p2, :south_2),
  },
  Call { minute: 97, words: "Charlie. P2 is shut.", report: :doors(:p2, false) },
  Call {
    minute: 104,
    words: "Alpha. S3 swept westbound. We can see Charlie.",
    report: :sweep("Alpha", :s3, :south_2),
  },
  Call {
    minute: 105,
    words: "Charlie. Joining Alpha, which makes four again.",
    report: :merge("Charlie", "Alpha"),
    tip: "Tap Charlie, and then Join Alpha.",
  },
  Call { minute: 114, words: "Alpha. S2 swept westbound.", report: :sweep("Alpha", :s2, :south_1) },
  Call {
    minute: 116,
    words: "Alpha. P1 swept northbound.",
    report: :sweep("Alpha", :p1, :north_1),
  },
  Call {
    minute: 118,
    words: "Alpha. P1 swept southbound.",
    report: :sweep("Alpha", :p1, :south_1),
  },
  Call {
    minute: 119,
    words: "Alpha. P1 is shut.",
    report: :doors(:p1, false),
    tip: "That's the last thing holding up the north tube.",
  },
  Call {
    minute: 128,
    words: "Alpha. S1 swept westbound, and we're in the open air.",
    report: :sweep("Alpha", :s1, :west),
  },
  Call {
    minute: 130,
    words: "Alpha. All four out. The tunnel is yours, Control.",
    report: :count_out("Alpha"),
  },
  Call {
    minute: 133,
    words: "Control, this is R. Keller, the supervisor. Hand the north tube back to traffic.",
    report: :hand_back(:north, "R. Keller"),
    tip: "Press Hand back on its signal, check the sweeps, and give the name.",
  },
  Call {
    minute: 135,
    words: "Keller again. Hand the south tube back too. Good night.",
    report: :hand_back(:south, "R. Keller"),
    tip: "The passages have kept their sweeps, so the south tube is still Clear.",
  },
]
