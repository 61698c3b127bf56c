// The puzzles, from the easiest to the hardest.
import ../geometry/grid { Point }
import ../geometry/heading { Heading }
import ./cloth { Cloth }
import ./market { Awning, Market, Track }
import ./rigging { Hinge, Rigging }

pub const markets: List<Market> = [
  Market {
    name: "First Train",
    tip: "The red fan is done, as an example. Drag each of the others over the baskets of its color, then draw a hinge across it, beside the track.",
    track: Track { through: Point(36, 24), heading: 0 },
    baskets: points([
      (15, 18), (8, 16), (11, 12), (18, 14), (38, 30), (43, 33), (33, 31), (39, 35), (61, 18),
      (55, 14), (63, 14),
    ]),
    awnings: [
      awning(
        :fan,
        Point(15, 9),
        hinged(13, 16, 3, Point(-1, 2), 0),
        hinged(13, 16, 3, Point(-1, 2), 0),
      ),
      awning(:skirt, Point(34, 36), loose(34, 38, 1), hinged(38, 31, 1, Point(0, -2), 0)),
      awning(:kite, Point(60, 12), loose(60, 9, 0), hinged(59, 15, 0, Point(0, 4), 0)),
    ],
  },
  Market {
    name: "Turn About",
    tip: "These awnings went up facing the wrong way. Turn each one until it fits its stall and its post.",
    track: Track { through: Point(36, 24), heading: 0 },
    baskets: points([
      (14, 24), (6, 24), (14, 30), (33, 24), (43, 24), (37, 18), (38, 24), (56, 30), (67, 30),
      (62, 30),
    ]),
    lampposts: points([(29, 10), (15, 40)]),
    awnings: [
      awning(:boot, Point(17, 34), loose(12, 36, 1), hinged(13, 27, 2, Point(1, 2), 0)),
      awning(:sail, Point(33, 13), loose(37, 13, 3), hinged(37, 22, 0, Point(1, -4), 0)),
      awning(:arrow, Point(59, 35), loose(59, 38, 2), hinged(60, 30, 3, Point(0, 0), 0)),
    ],
  },
  Market {
    name: "Good Neighbors",
    tip: "The mackerel lie between two stalls. Two awnings can share the job of shading one basket.",
    track: Track { through: Point(36, 24), heading: 0 },
    baskets: points([
      (19, 18), (8, 14), (15, 13), (25, 24), (25, 34), (19, 30), (55, 18), (44, 13), (56, 13),
      (61, 30), (52, 30), (57, 34), (55, 24),
    ]),
    lampposts: points([(17, 4), (63, 40), (67, 32), (45, 31)]),
    awnings: [
      awning(:hammer, Point(19, 8), loose(15, 9, 3), hinged(15, 15, 1, Point(1, 2), 21)),
      awning(:sail, Point(15, 36), loose(15, 36, 1), hinged(21, 33, 3, Point(1, -3), 0)),
      awning(:boot, Point(52, 11), loose(52, 10, 0), hinged(51, 15, 2, Point(1, 3), 0)),
      awning(:fan, Point(55, 39), loose(53, 41, 0), hinged(57, 32, 1, Point(-1, 2), 4)),
    ],
  },
  Market {
    name: "Lamplighter",
    tip: "Fold straight back, and a flap hits a lamppost. A slanted hinge swings it to one side.",
    track: Track { through: Point(36, 24), heading: 0 },
    baskets: points([(22, 24), (19, 18), (25, 17), (49, 24), (44, 33), (51, 31)]),
    lampposts: points([(48, 40), (22, 5), (40, 37)]),
    awnings: [
      awning(:kite, Point(22, 11), loose(26, 11, 1), hinged(22, 18, 2, Point(-1, -2), 2)),
      awning(:hammer, Point(57, 33), loose(57, 36, 0), hinged(50, 28, 2, Point(0, 4), 22)),
    ],
  },
  Market {
    name: "Elbow Room",
    tip: "Open awnings may overlap, but a flap needs clear air to land in. Swing them apart.",
    track: Track { through: Point(36, 29), heading: 0 },
    baskets: points([
      (17, 23), (12, 19), (22, 22), (17, 18), (35, 29), (47, 17), (41, 23), (41, 17), (50, 29),
      (50, 20), (62, 21), (54, 23),
    ]),
    lampposts: points([(10, 15), (49, 13)]),
    awnings: [
      awning(:skirt, Point(22, 16), loose(22, 16, 2), hinged(17, 22, 3, Point(-1, -4), 4)),
      awning(:sail, Point(35, 18), loose(38, 18, 0), hinged(38, 21, 1, Point(-1, 3), 0)),
      awning(:boot, Point(58, 17), loose(58, 16, 0), hinged(55, 22, 1, Point(1, 1), 2)),
    ],
  },
  Market {
    name: "The Slant",
    tip: "The track cuts across the paving here, and the lampposts stand just where you'd like to fold.",
    track: Track { through: Point(36, 24), heading: 22 },
    baskets: points([
      (11, 31), (16, 23), (11, 21), (38, 29), (29, 32), (35, 25), (34, 34), (54, 19), (52, 10),
      (61, 12), (56, 13),
    ]),
    lampposts: points([(47, 8), (6, 13), (67, 5), (2, 19)]),
    awnings: [
      awning(:swallow, Point(7, 17), loose(8, 13, 3), hinged(12, 24, 1, Point(0, -3), 1)),
      awning(:fan, Point(39, 35), loose(39, 37, 2), hinged(36, 30, 0, Point(0, 0), 22)),
      awning(:zigzag, Point(63, 5), loose(61, 8, 0), hinged(57, 12, 3, Point(-1, -1), 0)),
    ],
  },
  Market {
    name: "Lantern Row",
    tip: "Five stalls and six lampposts. Start with the awning that has the least choice.",
    track: Track { through: Point(36, 24), heading: 2 },
    baskets: points([
      (14, 24), (18, 29), (10, 29), (21, 20), (19, 12), (28, 16), (35, 23), (29, 28), (29, 23),
      (42, 20), (50, 19), (38, 17), (63, 25), (56, 23), (61, 19),
    ]),
    lampposts: points([(9, 35), (35, 43), (35, 35), (38, 10), (17, 37), (47, 7)]),
    awnings: [
      awning(:kite, Point(13, 32), loose(13, 31, 3), hinged(14, 27, 2, Point(-1, -1), 6)),
      awning(:fan, Point(26, 10), loose(26, 8, 0), hinged(24, 14, 1, Point(-1, 0), 2)),
      awning(:boot, Point(27, 35), loose(26, 40, 3), hinged(32, 28, 1, Point(0, 3), 4)),
      awning(:arrow, Point(45, 14), loose(49, 12, 2), hinged(44, 19, 1, Point(0, -2), 23)),
      awning(:sail, Point(65, 14), loose(65, 9, 2), hinged(61, 23, 3, Point(0, 1), 2)),
    ],
  },
  Market {
    name: "Rush Hour",
    tip: "The whole market is out. Get this one right, and watch it ripple.",
    track: Track { through: Point(36, 24), heading: 0 },
    baskets: points([
      (17, 24), (15, 17), (6, 18), (17, 30), (22, 35), (14, 35), (30, 24), (30, 13), (36, 18),
      (41, 24), (44, 30), (38, 31), (56, 24), (50, 18), (52, 14), (67, 24), (66, 33), (61, 30),
    ]),
    lampposts: points([(57, 6), (27, 9), (17, 45), (60, 16), (28, 36), (47, 4), (69, 38)]),
    awnings: [
      awning(:zigzag, Point(9, 14), loose(11, 10, 1), hinged(13, 20, 0, Point(-1, -2), 0)),
      awning(:kite, Point(17, 40), loose(17, 36, 1), hinged(18, 34, 2, Point(1, -2), 20)),
      awning(:sail, Point(41, 13), loose(41, 13, 0), hinged(34, 17, 1, Point(1, -2), 4)),
      awning(:arrow, Point(41, 36), loose(41, 38, 1), hinged(42, 30, 2, Point(1, 0), 0)),
      awning(:swallow, Point(54, 10), loose(56, 9, 2), hinged(54, 17, 3, Point(1, -2), 21)),
      awning(:boot, Point(56, 33), loose(58, 36, 2), hinged(62, 28, 3, Point(1, 4), 2)),
    ],
  },
]

fn points(pairs: [(Int, Int)]) -> List<Point> { pairs.map(((x, y)) => Point(x, y)) }

fn awning(cloth: Cloth, post: Point, start: Rigging, solution: Rigging) -> Awning {
  Awning { cloth, post, start, solution }
}

fn loose(x: Int, y: Int, turns: Int) -> Rigging { Rigging { center: Point(x, y), turns } }

fn hinged(x: Int, y: Int, turns: Int, pivot: Point, heading: Heading) -> Rigging {
  Rigging { ..loose(x, y, turns), hinge: Hinge(pivot, heading) }
}
