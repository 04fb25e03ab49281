// The things that stand about downtown, and what they look like. artwork.stet has the notation.
import ./artwork { Drawing }

pub table Thing | title: Str {
  melon_stall   | "Melon stall"
  policeman     | "Policeman"
  wedding_cake  | "Wedding cake"
  lamp_post     | "Lamp post"
  hydrant       | "Fire hydrant"
  mailbox       | "Mailbox"
  traffic_cone  | "Traffic cone and pigeon"
  trash_can     | "Trash can"
  bench         | "Park bench"
  ice_cream     | "Giant ice cream"
  statue        | "Bust of the founder"
  cactus        | "Prize cactus"
  cafe_table    | "Café table"
  ladder        | "Painter's ladder"
  mirror        | "Shop mirror"
  tuba          | "Tuba"
  goose         | "Municipal goose"
  clock         | "Grandfather clock"
  mime          | "Mime"
  barber_pole   | "Barber's pole"
  sign          | "No-sofas sign"
  vase          | "Priceless vase"
  cans          | "Pyramid of soup cans"
  fountain      | "Fountain"
  balloons      | "Balloon cart"
  gnome         | "Garden gnome"
}

pub fn Thing.drawing(self) -> Drawing {
  match self {
    :melon_stall => Drawing {
      body: """
        line M19 30 L19 62 M81 30 L81 62; white R15 62 70 26; line M15 75 L85 75;
        pink M10 33 L20 11 L80 11 L90 33 Z;
        white M33 11 L27 33 L42 33 L44 11 Z M56 11 L58 33 L73 33 L67 11 Z
        """,
      loose: """
        pale O36 52 13 10; line M24 52 Q36 45 48 52 Q36 59 24 52;
        pink M52 47 L78 47 Q77 62 65 62 Q53 62 52 47 Z
        """,
      tilt: 52.0,
    }
    :policeman => Drawing {
      body: """
        blue M40 72 L47 72 L47 88 L33 88 L40 83 Z M60 72 L53 72 L53 88 L67 88 L60 83 Z;
        line M36 55 L22 62 L32 70 M64 55 L78 50 L80 38; white O80 36 4 4;
        pale M36 52 L64 52 L68 75 L32 75 Z; line M33 68 L67 68 M50 58 L50 62;
        white O50 39 15 14; blue O44 37 1 1 O56 37 1 1 M41 47 Q50 39 59 47 Z
        """,
      loose: "blue M35 29 Q35 9 50 9 Q65 9 65 29 L70 31 L30 31 Z; pink O50 20 6 6",
      tilt: 24.0,
    }
    :wedding_cake => Drawing {
      body: """
        white R17 69 66 19 R27 50 46 19 R37 33 26 17;
        pink M17 69 L83 69 L83 75 Q75 84 66 75 Q58 84 50 75 Q42 84 34 75 Q25 84 17 75 Z;
        pink M27 50 L73 50 L73 56 Q65 64 58 56 Q50 64 42 56 Q35 64 27 56 Z;
        pink M37 33 L63 33 L63 38 Q56 46 50 38 Q44 46 37 38 Z
        """,
      loose: "pink M50 31 C28 18 42 8 50 18 C58 8 72 18 50 31 Z",
    }
    :lamp_post => Drawing {
      body: """
        blue R47 42 6 38 M37 88 L43 76 L57 76 L63 88 Z; line M36 50 L64 50;
        pink M40 42 L34 21 L66 21 L60 42 Z; line M50 21 L50 42
        """,
      loose: "blue M30 21 L50 10 L70 21 Z",
    }
    :hydrant => Drawing {
      body: "pale R22 47 56 14; pink R34 36 32 45; white R28 80 44 8 O50 54 8 8; blue O50 54 2 2",
      loose: "pink M34 32 Q35 17 50 17 Q65 17 66 32 Z; white R29 31 42 6 R46 11 8 6",
    }
    :mailbox => Drawing {
      body: """
        blue R31 76 5 12 R64 76 5 12; pale M28 78 L28 44 Q28 24 50 24 Q72 24 72 44 L72 78 Z;
        blue R37 41 26 5; pink R40 56 20 13
        """,
      loose: "white R36 22 28 19; line M36 22 L50 34 L64 22",
    }
    :traffic_cone => Drawing {
      body: """
        pink M44 36 L56 36 L70 81 L30 81 Z; white M39 52 L61 52 L65 66 L35 66 Z; blue R22 81 56 7
        """,
      loose: """
        pale M28 20 L46 22 Q48 10 58 11 Q63 12 63 16 L69 18 L63 20 Q64 34 48 34 Q36 33 28 20 Z;
        blue O57 17 1 1
        """,
    }
    :trash_can => Drawing {
      body: "pale M26 35 L74 35 L68 88 L32 88 Z; line M39 45 L41 79 M50 45 L50 79 M61 45 L59 79",
      loose: "line M42 21 L42 13 L58 13 L58 21; pink M21 34 Q22 21 50 21 Q78 21 79 34 Z",
    }
    :bench => Drawing {
      body: "line M23 40 L23 88 M77 40 L77 88; pink R16 36 68 10 R16 50 68 10; pale R11 67 78 8",
      loose: """
        white M34 66 L37 44 L50 47 L63 44 L66 66 L50 68 Z;
        line M50 47 L50 68 M41 53 L46 54 M55 54 L60 53 M40 60 L46 61
        """,
      tilt: 48.0,
    }
    :ice_cream => Drawing {
      body: """
        pale M32 49 L68 49 L50 88 Z; line M42 49 L58 70 M58 49 L42 70;
        white M30 49 Q28 29 50 29 Q72 29 70 49 Q63 56 57 49 Q50 56 43 49 Q37 56 30 49 Z
        """,
      loose: "pink M35 32 Q33 14 50 14 Q67 14 65 32 Q57 38 50 33 Q43 38 35 32 Z; blue O50 13 3 3",
    }
    :statue => Drawing {
      body: """
        pale R35 60 30 21; white R28 81 44 7 R30 55 40 6; white M28 55 Q29 41 50 40 Q71 41 72 55 Z;
        pink M36 44 L43 41 L60 55 L50 55 Z
        """,
      loose: """
        white O50 27 12 14; pale O37 23 4 6 O63 23 4 6;
        line M45 24 L46 24 M54 24 L55 24 M45 34 Q50 31 55 34
        """,
    }
    :cactus => Drawing {
      body: """
        pale M42 66 L42 55 Q24 55 24 36 Q29 29 34 36 Q34 45 42 45 L42 30 Q50 18 58 30 L58 48
        Q66 48 66 38 Q71 31 76 38 Q76 58 58 58 L58 66 Z;
        pink M34 70 L66 70 L62 88 L38 88 Z R31 64 38 7
        """,
      loose: "pink M50 25 L38 14 L46 16 L50 9 L54 16 L62 14 Z",
    }
    :cafe_table => Drawing {
      body: """
        line M50 34 L50 88 M36 88 L50 76 L64 88; pale R22 62 56 7;
        white M60 52 L72 52 L70 62 L62 62 Z M29 62 L29 50 L32 46 L32 41 L36 41 L36 46 L39 50
        L39 62 Z
        """,
      loose: "pink M14 34 Q20 11 50 11 Q80 11 86 34 Z; white M38 34 Q40 17 50 11 Q60 17 62 34 Z",
    }
    :ladder => Drawing {
      body: """
        line M40 37 L24 88 M60 37 L76 88 M36 50 L64 50 M32 63 L68 63 M28 76 L72 76;
        pale R35 33 30 6
        """,
      loose: """
        line M40 19 C42 7 58 7 60 19; white R39 18 22 15;
        pink M39 18 L61 18 L61 24 Q55 32 51 24 Q45 29 39 23 Z
        """,
    }
    :mirror => Drawing {
      body: """
        line M34 74 L26 88 M66 74 L74 88; pink O50 52 24 29; white O50 52 17 22;
        line M41 52 L52 40 M46 62 L59 48
        """,
      loose: "pale M50 23 L36 13 L36 27 L64 13 L64 27 Z",
    }
    :tuba => Drawing {
      body: """
        pink M22 15 L72 15 Q57 26 57 52 L57 68 L66 68 L66 48 L77 48 L77 70 Q76 88 56 88
        Q36 88 36 66 Q38 28 22 15 Z;
        white O47 16 25 5; line M72 48 L72 38 L84 34 M57 56 L66 56 M57 62 L66 62
        """,
      loose: "blue O16 62 5 4; line M21 62 L21 42 L29 47",
    }
    :goose => Drawing {
      body: """
        line M44 76 L44 88 L52 88 M55 76 L57 88 L65 88;
        white M14 52 Q34 60 54 54 Q58 48 55 36 Q55 24 65 24 Q75 25 74 36 Q66 40 70 50 Q82 79 48 79
        Q20 79 14 52 Z;
        pink M73 29 L88 35 L73 39 Z; blue O66 32 1 1;
        pale M29 61 Q48 57 60 61 Q58 73 44 72 Q33 70 29 61 Z
        """,
      loose: "blue M57 23 L56 10 L72 10 L71 23 Z; line M51 24 L77 24",
    }
    :clock => Drawing {
      body: """
        pale R38 44 24 36 R33 80 34 8; pink M32 46 L32 20 L50 10 L68 20 L68 46 Z;
        line M50 47 L50 66; pink O50 68 6 6
        """,
      loose: "white O50 31 12 12; line M50 23 L50 31 L56 35",
    }
    :mime => Drawing {
      body: """
        blue R40 72 7 16 R53 72 7 16; line M37 52 L22 54 L21 42 M63 52 L78 54 L79 42;
        white O21 37 5 6 O79 37 5 6 R36 48 28 25; line M36 54 L64 54 M36 60 L64 60 M36 66 L64 66;
        white O50 34 13 14; line M45 30 L45 34 M55 30 L55 34 O50 41 2 2
        """,
      loose: "pink M33 26 Q32 13 52 13 Q70 14 68 22 Q54 21 33 26 Z; line M52 13 L53 9",
    }
    :barber_pole => Drawing {
      body: """
        white R38 32 24 48;
        pink M38 32 L50 32 L38 42 Z M38 54 L62 34 L62 46 L38 66 Z M38 78 L62 58 L62 70 L50 80
        L38 80 Z;
        blue R33 80 34 8 R34 27 32 5
        """,
      loose: "pale O50 18 9 9",
    }
    :sign => Drawing {
      body: """
        blue R48 56 4 26 R36 82 28 6; pink O50 35 25 25; white O50 35 18 18;
        pale M37 32 L41 32 L41 27 L59 27 L59 32 L63 32 L63 42 L37 42 Z; line M37 22 L63 48
        """,
      loose: "white R33 65 34 11; line M39 70.5 L61 70.5",
    }
    :vase => Drawing {
      body: """
        line M41 42 C16 32 18 56 31 58 M59 42 C84 32 82 56 69 58;
        white M38 34 L62 34 Q54 44 64 50 Q80 66 58 82 L63 88 L37 88 L42 82 Q20 66 36 50
        Q46 44 38 34 Z;
        pale M31 58 L69 58 L68 70 L32 70 Z
        """,
      loose: """
        line M47 34 L37 20 M53 34 L63 20 M50 34 L50 18; pink O35 19 6 6 O65 19 6 6 O50 15 6 6
        """,
    }
    :cans => Drawing {
      body: """
        white R17 64 22 24 R39 64 22 24 R61 64 22 24 R28 40 22 24 R50 40 22 24;
        pink R17 71 22 10 R39 71 22 10 R61 71 22 10 R28 47 22 10 R50 47 22 10
        """,
      loose: "white R39 16 22 24; pink R39 23 22 10",
      tilt: 44.0,
    }
    :fountain => Drawing {
      body: """
        white R45 46 10 26; pale M14 68 L86 68 Q84 86 68 88 L32 88 Q16 86 14 68 Z;
        pink M29 44 L71 44 Q66 56 50 56 Q34 56 29 44 Z
        """,
      loose: """
        line M50 42 C50 8 24 10 20 42 M50 42 C50 8 76 10 80 42;
        pale O19 53 3 4 O81 53 3 4 O50 14 3 4
        """,
      tilt: 46.0,
    }
    :balloons => Drawing {
      body: "line M72 62 L86 54; pale R24 58 48 20; white O35 80 8 8 O62 80 8 8; pink R34 63 28 6",
      loose: """
        line M48 58 L32 38 M48 58 L50 32 M48 58 L68 40; pink O30 29 10 12; pale O70 31 10 12;
        white O50 22 10 12
        """,
      tilt: 50.0,
    }
    :gnome => Drawing {
      body: """
        blue O40 85 8 3 O60 85 8 3; pale M30 82 Q28 58 40 52 L60 52 Q72 58 70 82 Z;
        white O50 46 14 12; white M36 48 Q50 54 64 48 Q64 66 50 77 Q36 66 36 48 Z; pink O50 50 4 3;
        blue O44 44 1 1 O56 44 1 1
        """,
      loose: "pink M33 39 Q42 24 54 10 Q58 26 67 39 Z",
    }
  }
}
