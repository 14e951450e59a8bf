import ./document { Voice }
import ./helpers { brief, song }
import ./samples { Gloss, Item }

fn words_in(lines: Str) -> List<Word> {
  flatten(timing.resolve(document.parse(song(lines)).body, :relative)).flat_map(line => line.words)
}

fn spelled(content: Str) -> Text {
  words_in("<p>{content}</p>")
    .map(word => word.syllables.map(syllable => syllable.text).join("-"))
    .join(" ")
}

fn timed_words(lines: Str) -> List<Text> {
  words_in(lines).map(word => "{word.text()} {brief(word.active)}")
}

test "syllables that touch are one word, at any depth" {
  expect spelled("<span>for</span><span><span>ev</span><span/></span>er more") == "for-ev-er more"
  expect spelled("<span>oh to</span><metadata> </metadata><span>night yes</span>")
    == "oh to-night yes"
}

test "any space or break ends a word" {
  gap = each(" ", "\n", "<br/>", "<span> </span>", "&#160;", "\u{3000}")
  expect spelled("<span>a</span>{gap}<span>b</span>") == "a b"
  expect spelled("<span>a{gap}</span><span>b</span>") == "a b"
  expect spelled("<span>a</span><span>{gap}b</span>") == "a b"
}

expect timed_words("<p>a</p><p>b</p>") == ["a 0..", "b 0.."]

test "a word runs from its first syllable to its last, and keeps one that's cut off" {
  line = "<p end='5s'><span begin='1s' end='2s'>for</span><span begin='3s' end='4s'>ev</span>"
    + "<span begin='6s' end='7s'>er</span></p>"
  expect timed_words(line) == ["forever 1..4"]
  expect not words_in(line)[0].is_whole()
}

test "untimed punctuation doesn't stretch a word" {
  expect timed_words("<p end='9s'>(<span begin='1s' end='2s'>oh</span>), ♪</p>")
    == ["(oh), 1..2", "♪ 1..2"]
  expect timed_words(
    "<p end='9s'><span begin='1s' end='2s'>oh</span><span begin='0s'>,</span> <span begin='0s'>♪</span></p>"
  ) == ["oh, 1..2", "♪ 0..9"]
}

test "in any script, a letter lengthens its word, and a mark only does if it's timed" {
  (low, high, end) = each(
    (0x064e, 0x0650, 2),  // Arabic vowels
    (0x093e, 0x094c, 2),  // Devanagari vowels
    (0x0bbe, 0x0bc2, 2),  // Tamil vowels
    (0x0e30, 0x0e39, 2),  // Thai vowels
    (0x0e50, 0x0e59, 2),  // Thai digits
    (0x2160, 0x217f, 2),  // Roman numerals
    (0x3005, 0x3007, 2),  // 々, 〆 and 〇
    (0x0964, 0x0965, 1),  // Devanagari stops
    (0x2669, 0x266f, 1),  // notes
    (0x3008, 0x3011, 1),  // CJK brackets
    (0xfe00, 0xfe0f, 1),  // the selectors that follow an emoji
  )
  last = try Char.of(u32(each(low..=high)))
  expect timed_words("<p><span end='1s'>a</span><span end='2s'>{last}</span></p>")
    == ["a{last} 0..2"]
  expect timed_words("<p end='2s'><span end='1s'>a</span><span>{last}</span></p>")
    == ["a{last} 0..{end}"]
}

test "a mark isn't timed by a begin, by an outer span, or by one that holds a letter" {
  mark = each(
    "<span begin='2s'>~</span>",
    "<span end='5s'><span>~</span></span>",
    "<span end='5s'>~ b</span>",
    "<span end='5s' timeContainer='seq'>~</span>",
    "<span begin='2s' end='2s' dur='1s'>~</span>",
  )
  word = words_in("<p end='3s'><span end='1s'>a</span>{mark}</p>")[0]
  expect (word.text(), brief(word.active), word.is_whole()) == ("a~", "0..1", true)
}

// In `content`, A, B and ♪ stand for timed spans. A has a singer, and the others are background.
fn voiced_words(content: Str) -> Text {
  markup = content
    .replace("A", "<span begin='1s' end='2s' ttm:agent='ann'>a</span>")
    .replace("B", "<span begin='3s' end='4s' ttm:role='x-bg'>b</span>")
    .replace("♪", "<span begin='5s' end='6s' ttm:role='x-bg'>♪</span>")
  words_in("<p end='9s'>{markup}</p>")
    .map(word => ([word.text(), brief(word.active)] + word.voice.singers).join(" "))
    .join("; ")
}

test "a loose mark belongs to the syllable that it touches, or the earlier of two" {
  expect voiced_words("A, (B)") == "a, 1..2 ann; (b) 3..4"
  expect voiced_words("A-B") == "a- 1..2 ann; b 3..4"
  expect voiced_words("A [<span>(B)</span>]") == "a 1..2 ann; [(b)] 3..4"
}

test "a spaced mark belongs to the nearest syllable before it in its element, or else after" {
  expect voiced_words("- B<br/>* A") == "- 3..4; b 3..4; * 3..4; a 1..2 ann"
  expect voiced_words("A <span>« B »</span>") == "a 1..2 ann; « 3..4; b 3..4; » 3..4"
  expect voiced_words("<span end='1s'>7</span> !") == "7 0..1; ! 0..1"
}

test "a loose mark doesn't change a word that it touches outside its element" {
  expect voiced_words("A<span ttm:agent='ben'>, <span>c</span></span>") == "a, 1..2 ann; c 0..9 ben"
  expect voiced_words("♪<span>, B</span>") == "♪, 5..6; b 3..4"
}

test "a timed mark only gets the loose ones that touch it and nothing sung" {
  expect voiced_words("A (♪) !") == "a 1..2 ann; (♪) 5..6; ! 1..2 ann"
  expect voiced_words("♪(A)") == "♪ 5..6; (a) 1..2 ann"
}

test "translations and readings neither own a mark nor make it loose" {
  unsung = "<span {each("ttm:role='x-translation'", "tts:ruby='text'")} end='1s'>c</span>"
  expect voiced_words("A {unsung}!") == "a 1..2 ann; ! 1..2 ann"
  expect voiced_words("… {unsung}") == "… 0..9"
}

test "a styled mark finds its syllable in the nearest element that holds singing" {
  expect voiced_words("A <span style='s'>- <span>(</span></span>B")
    == "a 1..2 ann; - 1..2 ann; (b 3..4"
  expect voiced_words("A <span><span style='s'>«</span> B</span>") == "a 1..2 ann; « 3..4; b 3..4"
  expect voiced_words("A <span style='s'>(♪) !</span>") == "a 1..2 ann; (♪) 5..6; ! 1..2 ann"
}

test "any timing or label on a span around a mark stops it from being loose" {
  own = each(
    "begin='0s'",
    "end='9s'",
    "dur='9s'",
    "timeContainer='par'",
    "ttm:agent=''",
    "ttm:role='x-other'",
  )
  mark = each("<span {own}><span>!</span></span>", "<span><span {own}>!</span></span>")
  expect voiced_words("A {mark}") == "a 1..2 ann; ! 0..9"
}

test "untimed text that has a letter keeps its own time, marks and all" {
  expect voiced_words("A - c") == "a 1..2 ann; - 0..9; c 0..9"
}

test "a word that two singers share stays whole" {
  words = words_in("<p ttm:agent='b'>to<span ttm:agent='a'>geth</span>er</p>")
  expect words.map(word => word.voice) == [Voice { singers: ["a", "b"] }]
}

test "a background vocal isn't joined to the lead" {
  expect spelled("go<span ttm:role='x-bg'>o<span>oh</span></span>on") == "go o-oh on"
}

test "translations and readings aren't words" {
  expect spelled("yes<span ttm:role='x-translation'>mais oui</span>") == "yes"
  expect spelled("<span>愛</span><span tts:ruby='text'>あい</span>してる") == "愛-してる"
}

test "a space inside a reading doesn't end the word around it" {
  expect spelled("<span>東京</span><span tts:ruby='text'>とう きょう</span>へ") == "東京-へ"
}

test "only a space at its edge lets unsung text part two syllables" (
  gloss: Gloss,
  middle: List<Item>,
) {
  (before, after) = (each("", " ", "<br/>"), each("", " ", "<span> </span>"))
  content = "{before}c{samples.span_around(middle)}d{after}"
  expect spelled("a<span {gloss.attribute}='{gloss.value}'>{content}</span>b")
    == if before.is_empty() and after.is_empty() { "a-b" } else { "a b" }
}
