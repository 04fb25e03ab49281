// The words of the accident report.
import random { Rng }
import ./furniture { Thing }
import ./incident { Incident, casualties }
import ./rider { Rider, rider_on }

pub data Entry { swing_number: Int, rider: Rider, square: Text, account: Text }
pub data Report { summary: Text, entries: List<Entry>, findings: Text }

pub fn Report.on(incident: Incident, edit rng: Rng) -> Report {
  scene = incident.puzzle.scene
  route = incident.puzzle.answer
  var entries = List<Entry>()
  for casualty in casualties(incident.exhibits, route) {
    thing = casualty.exhibit.thing
    entries.push(Entry {
      swing_number: casualty.swing_number,
      rider: rider_on(route[casualty.swing_number - 1].from, scene.start),
      square: casualty.exhibit.square.name(),
      account: "{thing.title}. {pick(indignities(thing), edit rng)}",
    })
  }

  summary =
    "At {rng.between(1, 5)}:{rng.below(60).zero_pad(2)} p.m., {pick(conditions, edit rng)}, "
      + "one {pick(sofas, edit rng)} left {scene.start.middle().name()} in the care of two unicyclists. "
      + "It reached {scene.finish.middle().name()} in {route.size} swings. The following occurred."
  findings = "The wedding cake at {incident.cake.name()} {pick(escapes, edit rng)} "
    + "{pick(statements, edit rng)} {pick(outcomes, edit rng)}"
  Report { summary, entries, findings }
}

fn pick(choices: [Text], edit rng: Rng) -> Text { choices[rng.below(choices.size)] }

const conditions: List<Text> = [
  "in good visibility",
  "with no wind to blame",
  "on a dry and level road",
  "despite written advice",
  "a van being available",
]

const sofas: List<Text> = [
  "three-seat sofa",
  "velvet chesterfield",
  "sofa bed (folded, at first)",
  "floral davenport",
  "stain-resistant sofa",
]

const escapes: List<Text> = [
  "was not touched. The baker has been given a chair.",
  "is intact. Investigators have no theory.",
  "was missed by the width of a sugar rose.",
  "survived, and is expected to outlast the marriage.",
]

const statements: List<Text> = [
  "Each rider states that the other was steering.",
  "Both riders describe the trip as one of their better ones.",
  "Pinkerton reports having said \"pivot\" throughout.",
  "Bluett states that the bell was rung. There is no bell.",
  "Asked for their licenses, the riders juggled them.",
]

const outcomes: List<Text> = [
  "The sofa is unmarked.",
  "The customer had ordered an armchair.",
  "It does not fit through the door.",
  "The customer would like to see it by the other wall.",
  "Nobody was home. Delivery will be attempted again tomorrow.",
]

// Each has to fit on one line of the report, after the thing's title.
table indignities(thing: Thing) -> List<Text> {
  :melon_stall  => [
    "Stock now available in all parts of the city.",
    "Melons proceeded downhill, observing no signals.",
    "Now trading as a juice bar.",
  ]
  :policeman    => [
    "Relieved of hat. Hat has since made two arrests.",
    "Raised one hand. Hat left the scene without him.",
    "Unhatted while writing the first page of this report.",
  ]
  :wedding_cake => ["Served early, to everyone."]
  :lamp_post    => [
    "Now lights a small area very well.",
    "Declined to move. Was moved.",
    "Reclassified as a hurdle.",
  ]
  :hydrant      => [
    "Street has been washed, to the third floor.",
    "Now the city's tallest water feature.",
    "Several dogs have asked to be kept informed.",
  ]
  :mailbox      => [
    "All letters upgraded to airmail.",
    "Made its first same-day delivery.",
    "Contents forwarded in a general direction.",
  ]
  :traffic_cone => [
    "Warning not heeded. Pigeon has retained counsel.",
    "Cone reassigned to guard the remains of the cone.",
    "Pigeon made to fly, for the first time in years.",
  ]
  :trash_can    => [
    "Emptied two days ahead of schedule.",
    "Lid set a district record for the discus.",
    "Resident raccoon is staying with relatives.",
  ]
  :bench        => [
    "Lost a dispute with a larger item of seating.",
    "Now reclines.",
    "Reader did not look up, and has finished the chapter.",
  ]
  :ice_cream    => [
    "Top scoop is being worn by a Mr. Abernathy.",
    "Reduced from a double to a single. No refund.",
    "Flavor of the day is now asphalt.",
  ]
  :statue       => [
    "Head has at last visited the east side.",
    "Stepped down after 140 years.",
    "Expression unchanged.",
  ]
  :cactus       => [
    "Gave as good as it got.",
    "Has been located by a man who sat down.",
    "Placed second, then sideways.",
  ]
  :cafe_table   => [
    "Table for two is now a table for none.",
    "Parasol last seen over the harbor. Tip not left.",
    "Soup was sent back, at some speed.",
  ]
  :ladder       => [
    "Painter remains at the top, pending gravity.",
    "The bank is now pink. It was not consulted.",
    "Passed under, then through.",
  ]
  :mirror       => [
    "Seven years, to be served concurrently.",
    "Saw the whole thing. Is in no state to testify.",
    "Riders swerved to avoid two oncoming unicyclists.",
  ]
  :tuba         => [
    "Now in B flat, and otherwise flat.",
    "Produced a note felt in the next county.",
    "Last word was \"oom.\" The \"pah\" is still awaited.",
  ]
  :goose        => [
    "Unhurt. Has memorized both faces.",
    "Unhurt. Riders are advised to leave town.",
    "Lost its hat of office, and then its temper.",
  ]
  :clock        => [
    "Struck one. Was struck back.",
    "Confirms the time of the incident, permanently.",
    "Survived by several watches.",
  ]
  :mime         => [
    "Invisible wall proved inadequate.",
    "Said a word. Has been suspended by the guild.",
    "Declined to comment, at length.",
  ]
  :barber_pole  => [
    "Had a little taken off the top.",
    "Stripes now go the other way.",
    "Not the close shave that was advertised.",
  ]
  :sign         => [
    "Erected after last time.",
    "Was read aloud by Bluett on the way through.",
    "Now prohibits sofas from the sky.",
  ]
  :vase         => [
    "A price has now been established.",
    "Lasted six centuries and most of an afternoon.",
    "Reissued as a 400-piece set.",
  ]
  :cans         => [
    "The bottom one was chosen.",
    "Minestrone reported as far away as the station.",
    "Further condensed.",
  ]
  :fountain     => [
    "All wishes have been returned to sender.",
    "Now waters the library, through a window.",
    "Goldfish transferred to a passing trombone.",
  ]
  :balloons     => [
    "Vendor has been cleared to land.",
    "Inflation is now somebody else's problem.",
    "Stock rose sharply.",
  ]
  :gnome        => [
    "Found face down, still smiling.",
    "Revealed to be bald.",
    "Had been reported missing in 1987. Case closed.",
  ]
}
