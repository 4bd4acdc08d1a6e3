// The twelve reefs of the voyage. The first four each teach one idea.
import ./plan { Chamber, Gate, Plan, current, gap, shell }
import ./words { Letter, longest }

pub data Chapter { title: Text, advice: Text, plan: Plan }

pub const chapters: List<Chapter> = [
  chapter(
    "A Letter More",
    "Tap the L to swell to PLAN. Then tap the water to swim, or use the arrow keys.",
    "PAN",
    [chamber("L", current(4)), chamber("T", current(5), oyster: 'T'), chamber("", gap(3))],
  ),
  chapter(
    "Shell Game",
    "A shell opens for a word that has its letter. So does the oyster.",
    "OAR",
    [chamber("BK", shell('B', 5)), chamber("DN", shell('N', 4), oyster: 'D')],
  ),
  chapter(
    "Look Ahead",
    "Several words climb this current. Which one can use the L above it?",
    "EAR",
    [chamber("BHP", current(4)), chamber("L", current(5)), chamber("DT", gap(3), oyster: 'T')],
  ),
  chapter("Tight Quarters", "You can't swell into rock. In a narrow cave, shrink first.", "RAN", [
    chamber("IO", current(4)),
    chamber("T", shell('T', 4), room: 4),
    chamber("GM", current(5), oyster: 'G'),
  ]),
  chapter("Ink Spill", "A letter that you drop can be picked up again.", "FIN", [
    chamber("KMY", shell('K', 3)),
    chamber("PRY", current(5), oyster: 'R'),
    chamber("D", shell('D', 5)),
  ]),
  chapter("Offshore", "You can deflate by a different route.", "SHORE", [
    chamber("CT", gap(3), oyster: 'C'),
    chamber("LT", shell('T', 3)),
    chamber("DY", current(5)),
  ]),
  chapter("The Wet Field", "Some letters are only there to tempt you.", "WET", [
    chamber("ACH", current(5)),
    chamber("HT", gap(3), room: 5),
    chamber("FN", shell('N', 3), oyster: 'F'),
  ]),
  chapter("Pearly Gates", "Six letters is as big as a pufferfish gets.", "WADE", [
    chamber("DPR", gap(2)),
    chamber("ELMOP", current(5)),
    chamber("FKN", shell('P', 3), room: 5, oyster: 'K'),
    chamber("KLRY", current(6)),
  ]),
  chapter("Bridgework", "Read the reef from the top down, and work backward.", "WIND", [
    chamber("Y", gap(2), oyster: 'Y'),
    chamber("DGKNR", current(5)),
    chamber("ACE", gap(3)),
    chamber("ABEG", current(6)),
  ]),
  chapter(
    "The Sandbank",
    "The letters that you carry matter as much as the ones that you find.",
    "SAND",
    [
      chamber("TY", gap(2)),
      chamber("CELR", shell('E', 3), room: 4, oyster: 'C'),
      chamber("EFNR", current(5)),
      chamber("PRWY", shell('W', 4)),
    ],
  ),
  chapter("Eel's Staircase", "It's a long way up. Undo costs nothing.", "EEL", [
    chamber("DFRT", shell('D', 4)),
    chamber("ILNU", current(5)),
    chamber("AGLU", shell('G', 5), room: 5),
    chamber("ABRY", current(6)),
    chamber("ADO", gap(2), oyster: 'O'),
  ]),
  chapter("Blue Planet", "This is the deepest reef of the voyage.", "SEA", [
    chamber("MPRW", shell('W', 4)),
    chamber("GNP", current(5)),
    chamber("EPTY", shell('P', 3)),
    chamber("EILTW", current(6)),
    chamber("DIR", shell('I', 4), oyster: 'D'),
  ]),
]

fn chapter(title: Str, advice: Str, word: Str, take chambers: List<Chamber>) -> Chapter {
  Chapter { title, advice, plan: Plan { word: word.bytes, chambers } }
}

fn chamber(letters: Str, gate: Gate, room: Int = longest, oyster: Letter? = none) -> Chamber {
  Chamber { letters: letters.bytes, gate, room, oyster }
}
