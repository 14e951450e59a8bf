// Cuts the texts of a resolved line into syllables.
import scan { Position }
import unicode
import ./document { Node, Voice, has_letter_or_digit }
import ./interval { Interval, is_within }
import ./loose_marks
import ./timing { Fault, Timed, TimedText, timed_texts }

// A run of text with no space or tag in it. Its voice, times and fault are those of its `Timed`,
// or for a piece of loose punctuation, those of the syllable that it belongs to.
pub type Syllable {
  pub readonly text: Text,
  pub readonly follows_space: Bool,
  pub readonly kind: Kind,
  pub readonly voice: Voice,
  pub readonly position: Position,
  pub readonly wanted: Interval?,
  pub readonly active: Interval?,
  pub readonly fault: Fault?,
}
  claim (@fault is none) == timing.is_whole(@wanted, @active)

pub type Kind =
  | sung          // It has a letter or a digit.
  | timed_mark    // The span directly around it gives it a duration, as for a held note.
  | untimed_mark  // It's neither timed nor loose.
  | loose_mark    // It's a piece of loose punctuation.

// Returns this loose mark with the voice and timing of the syllable that it belongs to.
pub fn Syllable.attached_to(self, owner: Syllable) -> Syllable {
  Syllable {
    ..self,
    voice: owner.voice,
    wanted: owner.wanted,
    active: owner.active,
    fault: owner.fault,
  }
}

pub spec fn are_within(syllables: [Syllable], outer: Interval?) -> Bool {
  every syllable in syllables { is_within(syllable.active, outer) }
}

pub spec fn own_texts(syllables: [Syllable]) -> [TimedText] { syllables.flat_map(own_text) }

spec fn own_text(syllable: Syllable) -> [TimedText] {
  Syllable { text, voice, wanted, active, .. } = syllable
  if syllable.kind is :loose_mark { [] } else { [TimedText { text, voice, wanted, active }] }
}

pub spec fn pieces_of(whole: TimedText) -> [TimedText] {
  split_at_spaces(whole.text).flat_map(text => piece_of(whole, text))
}

spec fn piece_of(whole: TimedText, text: Str) -> [TimedText] {
  if text.is_empty() or whole.voice.layer is :unsung { [] } else { [TimedText { ..whole, text }] }
}

// Adds the syllables that are sung in `timed`. `follows_space` says whether there has been a space
// since the last one. `is_timed_mark` only matters for a text.
pub fn collect(
  timed: Timed,
  edit syllables: List<Syllable>,
  edit follows_space: Bool,
  is_timed_mark: Bool,
) {
  claim every outer: Interval? {
    if is_within(timed.active, outer) and are_within(old syllables, outer) {
      are_within(syllables, outer)
    }
  }

  claim own_texts(syllables) == own_texts(old syllables) + timed_texts(timed).flat_map(pieces_of)
  claim (old syllables).is_prefix_of(syllables)
  claim if timed.node.kind is :loose_punctuation(_) {
    every at in (old syllables).size..syllables.size { syllables[at].kind is :loose_mark }
  }

  node = timed.node
  had_space = follows_space
  match node.kind {
    :container(_) => {
      start = syllables.size
      var own_marks = List<Size>()
      for index, child in timed.children {
        invariant (old syllables).is_prefix_of(syllables)
        invariant own_texts(syllables)
          == own_texts(old syllables)
            + timed.children[..index].flat_map(each => timed_texts(each)).flat_map(pieces_of)
        invariant every at in own_marks {
          start + at < syllables.size and syllables[start + at].kind is :loose_mark
        }

        child_start = syllables.size
        collect(child, edit syllables, edit follows_space, times_its_marks(timed))

        // A loose mark finds its syllable in the nearest element that holds singing.
        if node.holds_singing and not child.node.holds_singing {
          for at in child_start..syllables.size {
            if syllables[at].kind is :loose_mark { own_marks.push(at - start) }
          }
        }
      }

      spec unattached = syllables
      if not own_marks.is_empty() { loose_marks.attach(own_marks, edit syllables[start..]) }
      prove every at, syllable in syllables { own_text(syllable) == own_text(unattached[at]) }
      prove own_texts(syllables) == own_texts(unattached)
    }
    :text(text) | :loose_punctuation(text) => for index, piece in split_at_spaces(text) {
      invariant own_texts(syllables)
        == own_texts(old syllables) + timed_texts(timed)
          .flat_map(whole => split_at_spaces(text)[..index].flat_map(each => piece_of(whole, each)))

      if index > 0 { follows_space = true }
      if piece.is_empty() or node.voice.layer is :unsung { continue }
      syllables.push(Syllable {
        text: piece,
        follows_space,
        kind: kind_of(piece, node, is_timed_mark),
        voice: node.voice,
        position: node.position,
        wanted: timed.wanted,
        active: timed.active,
        fault: timed.fault,
      })

      follows_space = false
    }
    :space(_) | :line_break => follows_space = true
    :layout(_) | :other(_) => {}
  }

  // The spaces between a translation's own words don't part the syllables around it.
  if node.voice.layer is :unsung { follows_space = had_space or has_space_at_edge(node) }
}

fn kind_of(piece: Str, text: Node, is_timed_mark: Bool) -> Kind {
  if text.kind is :loose_punctuation(_) { return :loose_mark }
  if has_letter_or_digit(piece) { return :sung }
  if is_timed_mark { :timed_mark } else { :untimed_mark }
}

// A space at either end leaves an empty piece there.
fn split_at_spaces(text: Str) -> List<Str> { unicode.split_where(text, char => char.is_space()) }

// Whether the texts directly in this element are timed marks. In a sequence they have no duration.
fn times_its_marks(timed: Timed) -> Bool {
  node = timed.node
  node.kind is :container(:span)
    and not node.holds_singing
    and node.timing.has_end()
    and not node.timing.is_sequence()
    and timed.wanted is not none
}

fn has_space_at_edge(node: Node) -> Bool {
  text = all_text(node)
  unicode.trim(text).size < text.size
}

fn all_text(node: Node) -> Text {
  match node.kind {
    :text(text) | :loose_punctuation(text) | :space(text) => text
    :line_break => "\n"
    :container(_) => node.children.map(child => all_text(child)).join("")
    :layout(_) | :other(_) => ""
  }
}
