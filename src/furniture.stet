// The things that stand about downtown, and what they look like. artwork.stet has the notation.
import ./artwork { Drawing }

pub table Thing | title: Str {
  melon_stall   | "Melon stall"
  policeman     | "Policeman"
  wedding_cake  | "Wedding cake"
}

pub fn Thing.drawing(self) -> Drawing {
  match self {
    :melon_stall => Drawing {
      body: """
        line M19 30 L19 62 M81 30 L81 62; white R15 62 70 26; line M15 75 L85 75;
        pink M10 33 L20 11 L80 11 L90 33 Z;
        white M33 11 L27 33 L42 33 L44 11 Z M56 11 L58 33 L73 33 L67 11 Z
        """,
      loose: """
        pale O36 52 13 10; line M24 52 Q36 45 48 52 Q36 59 24 52;
        pink M52 47 L78 47 Q77 62 65 62 Q53 62 52 47 Z
        """,
      tilt: 52.0,
    }
    :policeman => Drawing {
      body: """
        blue M40 72 L47 72 L47 88 L33 88 L40 83 Z M60 72 L53 72 L53 88 L67 88 L60 83 Z;
        line M36 55 L22 62 L32 70 M64 55 L78 50 L80 38; white O80 36 4 4;
        pale M36 52 L64 52 L68 75 L32 75 Z; line M33 68 L67 68 M50 58 L50 62;
        white O50 39 15 14; blue O44 37 1 1 O56 37 1 1 M41 47 Q50 39 59 47 Z
        """,
      loose: "blue M35 29 Q35 9 50 9 Q65 9 65 29 L70 31 L30 31 Z; pink O50 20 6 6",
      tilt: 24.0,
    }
    :wedding_cake => Drawing {
      body: """
        white R17 69 66 19 R27 50 46 19 R37 33 26 17;
        pink M17 69 L83 69 L83 75 Q75 84 66 75 Q58 84 50 75 Q42 84 34 75 Q25 84 17 75 Z;
        pink M27 50 L73 50 L73 56 Q65 64 58 56 Q50 64 42 56 Q35 64 27 56 Z;
        pink M37 33 L63 33 L63 38 Q56 46 50 38 Q44 46 37 38 Z
        """,
      loose: "pink M50 31 C28 18 42 8 50 18 C58 8 72 18 50 31 Z",
    }
  }
}
