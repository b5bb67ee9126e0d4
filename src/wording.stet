// Puts the verdict on one frame into words.

import ./continuity { Entry, Pair, Unmatched }
import ./fingerprint { Fingerprint }
import ./frame { Frame }
import ./picture { Shape }
import ./regions { Region }
import ./surplus { Held }

// The summary counts these, in this order.
pub type Finding =
  | dropped
  | repeated
  | swapped
  | moved
  | corrupted
  | extra
  | mistimed
  | uncut
  | frozen
  | alike
  | held
  | cut
  | retaken
  | identical

// A frame can have two findings, such as `swapped` and `alike`.
pub data Verdict {
  findings: List<Finding>,
  details: List<Text>,
  box: Region? = none,  // In the short report, this can take the place of the details.
}

Verdict is Shown {
  fn text(self) -> Text {
    names = @findings.map(finding => finding.name).join(", ")
    if @box is some(box) { return "{names}: changed within {box}" }
    if @details.is_empty() { names } else { "{names}: {@details.join("; ")}" }
  }
}

// A row's verdict is the frame's own, except that its box may be larger.
pub spec fn stands_for(row: Verdict, own: Verdict) -> Bool {
  row.findings == own.findings and row.details == own.details and match (row.box, own.box) {
    (none, none) => true
    (some(outer), some(inner)) => regions.contains(outer, inner)
    else => false
  }
}

// Returns the verdict for a row with the frames of both, if they differ in no more than their
// boxes.
pub fn Verdict.joined(self, next: Verdict) -> Verdict? {
  if @findings != next.findings or @details != next.details { return none }
  match (@box, next.box) {
    (none, none) => self
    (some(a), some(b)) => Verdict { ..self, box: regions.cover(a, b) }
    else => none
  }
}

pub fn verdict(entry: Entry, approved: [Frame], new: [Frame]) -> Verdict {
  claim result.findings.has(:identical) == (entry is :matched(pair) and pair.likeness is :identical)
  claim result.findings.has(:repeated)
    == (entry is :unmatched(frame) and frame.reason is :repeated(_))

  // The frames that pass are those that read just `identical`, `held`, `cut` or `retaken`.
  claim entry.is_fault() == (result.findings is not [:identical] | [:held] | [:cut] | [:retaken])

  match entry {
    :matched(pair) if pair.ruling is some(:frozen) =>
      brief(:frozen, "the same picture as the frame before")
    :matched(pair) => Verdict {
      findings: pair_findings(pair),
      details: if pair.likeness is :identical {
        []
      } else {
        differences(approved[pair.approved], new[pair.new])
      },
    }
    :dropped(i) => Verdict { findings: [:dropped], details: damage("approved", approved[i]) }
    :cut(_) => brief(:cut, "as the sheet intends")
    :unmatched(frame) => unmatched_verdict(frame, approved, new)
  }
}

// The entry is of two pictures that can be compared, and all of their regions are in the box.
pub spec fn has_every_region(box: Region, entry: Entry, approved: [Frame], new: [Frame]) -> Bool {
  :matched(pair) = entry else return false
  (some(first), some(second)) = (approved.get(pair.approved), new.get(pair.new)) else return false
  (:readable(before), :readable(after)) = (first.content, second.content) else return false
  before.shape == after.shape
    and (every region in regions.visibly_changed(before, after) { regions.contains(box, region) })
    and every region in regions.exactly_changed(before, after) { regions.contains(box, region) }
}

// For the short report, a frame that reads just `alike`, `corrupted` or `retaken` gets one box. It
// keeps its details if they name a damaged file, or another size or format.
pub fn short_verdict(entry: Entry, approved: [Frame], new: [Frame]) -> Verdict {
  claim result.findings == verdict(entry, approved, new).findings
  claim result.box is not none or result == verdict(entry, approved, new)
  claim if result.box is some(box) { has_every_region(box, entry, approved, new) }

  full = verdict(entry, approved, new)
  if full.findings is [:alike] | [:corrupted] | [:retaken]
      and entry is :matched(pair)
      and approved[pair.approved].content is :readable(before)
      and new[pair.new].content is :readable(after)
      and before.shape == after.shape {
    Verdict { findings: full.findings, details: [], box: regions.box(before, after) }
  } else {
    full
  }
}

fn pair_findings(pair: Pair) -> List<Finding> {
  look: Finding = match pair.likeness {
    :identical => :identical
    :alike => :alike
    :different => :corrupted
  }

  if pair.ruling is some(:uncut) { return [:uncut, look] }
  if pair.ruling is some(:retaken) { return [:retaken] }
  match pair.order {
    :in_order => [look]
    :swapped => [:swapped, look]
    :moved => [:moved, look]
  }
}

fn unmatched_verdict(frame: Unmatched, approved: [Frame], new: [Frame]) -> Verdict {
  match frame.reason {
    :repeated(i) => brief(:repeated, "shows approved {approved[i].number} again")
    :held(held) => match frame.screen_time.timing(held.hold) {
      :as_listed => match frame.retaken_drawing {
        some(j) => held_verdict(held, new[j], new[frame.new])
        none => held_verdict(held, approved[held.drawing], new[frame.new])
      }
      :wrong_count(count) => brief(
        :mistimed,
        "hold {held.hold} stays for {count.with_noun("frame", "frames")}, not {held.hold.length()}",
      )
      :skips(number) => brief(:mistimed, "hold {held.hold} has no new frame {number}")
      :cut_off => stray_verdict(approved[held.drawing])
    }
    :stray(i) => stray_verdict(approved[i])
    :extra => Verdict { findings: [:extra], details: damage("new", new[frame.new]) }
  }
}

fn held_verdict(held: Held, drawing: Frame, new: Frame) -> Verdict {
  intended: List<Text> = ["hold {held.hold}, as the sheet intends"]
  blemish: Finding = match held.likeness {
    :identical => return Verdict { findings: [:held], details: intended }
    :alike => :alike
    :different => :corrupted
  }

  Verdict { findings: [:held, blemish], details: intended + differences(drawing, new) }
}

fn stray_verdict(shown: Frame) -> Verdict {
  brief(:extra, "shows approved {shown.number} where no hold asks for it")
}

fn brief(finding: Finding, detail: Str) -> Verdict {
  Verdict { findings: [finding], details: [detail] }
}

fn damage(side: Str, frame: Frame) -> List<Text> {
  match frame.content {
    :readable(_) => []
    :damaged(damage) => ["can't read the {side} frame, as {damage.description}"]
  }
}

fn differences(approved: Frame, new: Frame) -> List<Text> {
  if approved.content is :readable(before) and new.content is :readable(after) {
    changes(before, after)
  } else {
    damage("approved", approved) + damage("new", new)
  }
}

fn changes(approved: Fingerprint, new: Fingerprint) -> List<Text> {
  visible = regions.visibly_changed(approved, new)
  var details = List<Text>()
  if not visible.is_empty() {
    details.push("looks different {location(visible, new.shape)}")
  }

  if approved.shape != new.shape {
    details.push("is {new.shape}, and was {approved.shape}")
    return details
  }

  // A cell's checksum is shorter than the frame's, so once in 2^32 times it misses the change.
  exact = regions.exactly_changed(approved, new)
  if exact.is_empty() {
    details.push("pixels differ")
  } else if exact != visible {
    details.push("pixels differ {location(exact, new.shape)}")
  }

  details
}

fn location(changed: [Region], shape: Shape) -> Text {
  if changed.any(region => region.is_all_of(shape)) { return "across the frame" }
  "at " + changed.map(region => "{region}").join(", ")
}
