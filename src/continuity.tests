import random
import ./reel { Pictures, frames_of }

test "dropped frames are listed where they should have been" {
  entries = check(reel.frames("abcde"), reel.frames("bbd"), Sheet {})
  expect entries.map(entry => (entry.approved(), entry.new_position()))
    == [(none, 0), (0, none), (1, 1), (2, none), (3, 2), (4, none)]
}

test "a hold passes at the sheet's length, and no other" {
  length = each(2..6)
  new = reel.frames("a" + "b".repeat(length) + "c")
  entries = check(reel.frames("abc"), new, sheet.parse("2-5"))
  expect entries.any(entry => entry.is_fault()) == (length != 4)
}

test "with no sheet, only the same pictures in the same order pass" (
  before: Pictures,
  after: Pictures,
  is_unchanged: Bool,
) {
  approved = frames_of(before)
  new = if is_unchanged { approved } else { frames_of(after) }
  is_same = approved.map(frame => frame.content) == new.map(frame => frame.content)
    and new.all(frame => frame.content is :readable(_))
  expect check(approved, new, Sheet {}).any(entry => entry.is_fault()) == not is_same
}

test "the order of each pair is true, and no copy is called corrupted" (
  before: Pictures,
  after: Pictures,
) {
  (approved, new) = (frames_of(before), frames_of(after))
  pairs =
    check(approved, new, Sheet {}).filter_map(entry => if entry is :matched(p) { p } else { none })
  expect pairs.filter(pair => pair.order is :in_order).map(pair => pair.approved).is_sorted()
  for pair in pairs {
    if pair.order is not :in_order {
      expect pairs.any(other => (other.approved < pair.approved) != (other.new < pair.new))
    }

    if pair.likeness is :different and approved[pair.approved].content is :readable(_) {
      expect approved.all(frame => likeness.of_frames(frame, new[pair.new]) is :different)
    }
  }
}

// This starts from what the animator did, and not from how frames are matched.
test "lengthening listed holds never makes a repeat, whatever is dropped" (
  seed: u16,
  is_noisy: Bool,
) {
  var rng = random.new(seed), before = "", after = "", holds = List<Hold>()
  for drawing in "abcdefgh".chars {
    length = 1 + rng.below(3)
    var new_length = rng.below(length + 1)
    if rng.below(2) == 0 {
      holds.push(Hold { first: before.size + 1, last: before.size + length })
      new_length = rng.below(7)
    }

    before.add("{drawing}".repeat(length))
    after.add("{drawing}".repeat(new_length))
  }

  new = reel.frames(if is_noisy { after.upper_ascii() } else { after })
  for entry in check(reel.frames(before), new, Sheet { holds }) {
    if entry is :unmatched(frame) { expect frame.reason is :held(_) }
    if entry is :matched(pair) { expect pair.order is :in_order }
  }
}

test "a long gap just before the end of a shot is found where it is" {
  held = check(reel.frames("abc"), reel.frames("a".repeat(100) + "bc"), sheet.parse("1-100"))
  expect not held.any(entry => entry.is_fault())

  cut = check(reel.frames("a" + "x".repeat(100) + "bc"), reel.frames("abc"), Sheet {})
  expect cut.count(entry => entry.is_fault()) == 100
}

test "a cycle passes if each drawing stays for as long as the sheet says" (seed: u16) {
  var rng = random.new(seed), before = "", after = "", holds = List<Hold>(), drawing = 0
  for number in 1..=1 + rng.below(10) {
    drawing = (drawing + 1 + rng.below(2)) % 3
    letter = "abc"[drawing..drawing + 1]
    length = [1, 2, 2, 3, 30][rng.below(5)]
    if length > 1 {
      holds.push(Hold { first: number, last: number + length - 1 })
    }

    before.add(letter)
    after.add(letter.repeat(length))
  }

  expect not check(reel.frames(before), reel.frames(after), Sheet { holds })
    .any(entry => entry.is_fault())
}

test "if the pictures can tell, a drop or a repeat is found where it is, anywhere in the shot" {
  shot = "b13579"
  (at, copies, first_number) = (each(0..6), each(0, 2, 3), each(0, 1, 1001))
  new = shot[..at] + shot[at..at + 1].repeat(copies) + shot[at + 1..]
  for entry in check(reel.frames(shot), reel.rendered_again(new, first_number), Sheet {}) {
    match entry {
      :matched(pair) => expect shot[pair.approved] == new[pair.new]
      :dropped(i) => expect i == at and copies == 0
      :cut(_) => panic("the sheet has no cut")
      :unmatched(frame) => expect frame.reason == :repeated(at)
    }
  }
}

test "a listed hold is never a repeat in a new render, however slow the motion" (seed: u16) {
  var rng = random.new(seed), before = "", after = "", holds = List<Hold>()
  for drawing in "b123456789".chars {
    length = 1 + rng.below(2)
    new_length = length + if rng.below(4) == 0 { 1 + rng.below(3) } else { 0 }
    if new_length > length {
      holds.push(Hold { first: before.size + 1, last: before.size + new_length })
    }

    before.add("{drawing}".repeat(length))
    after.add("{drawing}".repeat(new_length))
  }

  for entry in check(reel.frames(before), reel.grainy(after, seed), Sheet { holds }) {
    expect entry is not :dropped(_)
    if entry is :unmatched(frame) {
      expect frame.reason is :held(_)

      // The pictures can't say how several holds share the added frames.
      expect frame.is_intended() or holds.size > 1
    }
  }
}
