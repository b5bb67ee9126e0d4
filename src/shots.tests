// Builds a shot a drawing at a time, with its sheet and the delivery that an animator would make
// from them. Deliveries have a character for each frame number, as in reel.tests.

import random
import ./sheet { Sheet }

// Each # is a file of one drawing, and each _ a number that's skipped while it's on screen.
pub const exposures: List<Text> = [
  "#", "##", "###", "#_", "#__", "#___", "#____", "##_", "#_#", "#_#_", "#__#", "#_#_#_",
]

// Most animation is on ones or twos, so those come up more often.
pub fn random_exposure(edit rng: random.Rng, excluded: [Text] = []) -> Text {
  weighted = exposures + ["#", "#", "#", "#_", "#_", "##"]
  choices = weighted.filter(exposure => not excluded.has(exposure))
  choices[rng.below(choices.size)]
}

// One drawing's part of a shot.
pub data Drawing {
  letter: Text,
  exposure: Text,
  added: Int = 0,        // Unless this is 0, a hold asks for this many more files.
  retake: Text? = none,  // This is the letter of its new picture.
  is_cut: Bool = false,
}

pub fn Drawing.file_count(self) -> Int { @exposure.count("#") }
pub fn Drawing.is_held(self) -> Bool { @added > 0 }
pub fn Drawing.held_length(self) -> Int { @file_count() + @added }

pub fn Drawing.delivered(self) -> Text {
  if @is_cut { return "" }
  letter = @retake else @letter
  if not @is_held() { return @exposure.replace("#", letter) }
  letter.repeat(@held_length()).pad_end(@exposure.size, '_')
}

pub data Shot { drawings: List<Drawing> = [] }

pub fn Shot.approved(self) -> Text {
  @drawings.map(drawing => drawing.exposure.replace("#", drawing.letter)).join("")
}

// The delivery that does just what the sheet asks.
pub fn Shot.delivered(self) -> Text { @drawings.map(drawing => drawing.delivered()).join("") }

pub fn Shot.orders(self) -> Sheet {
  var lines = "", first = 1
  for drawing in @drawings {
    last = first + drawing.exposure.size - 1
    if drawing.is_cut { lines.add("cut {first}-{last}\n") }
    if drawing.retake is not none { lines.add("retake {first}-{last}\n") }
    if drawing.is_held() { lines.add("{first}-{first + drawing.held_length() - 1}\n") }
    first = last + 1
  }

  sheet.parse(lines)
}
