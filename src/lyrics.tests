import ./helpers { brief, song }

fn words_in(lines: Str) -> List<Word> {
  flatten(timing.resolve(document.parse(song(lines)).body, :relative)).flat_map(line => line.words)
}

fn spelled(content: Str) -> Text {
  words_in("<p>{content}</p>")
    .map(word => word.syllables.map(syllable => syllable.text).join("-"))
    .join(" ")
}

fn timed_words(lines: Str) -> List<Text> {
  words_in(lines).map(word => "{word.text()} {brief(word.active)}")
}

test "syllables that touch are one word, at any depth" {
  expect spelled("<span>for</span><span><span>ev</span><span/></span>er more") == "for-ev-er more"
  expect spelled("<span>oh to</span><metadata> </metadata><span>night yes</span>")
    == "oh to-night yes"
}

test "any space or break ends a word" {
  gap = each(" ", "\n", "<br/>", "<span> </span>", "&#160;", "\u{3000}")
  expect spelled("<span>a</span>{gap}<span>b</span>") == "a b"
  expect spelled("<span>a{gap}</span><span>b</span>") == "a b"
  expect spelled("<span>a</span><span>{gap}b</span>") == "a b"
}

expect timed_words("<p>a</p><p>b</p>") == ["a 0..", "b 0.."]

test "a word runs from its first syllable to its last, and keeps one that's cut off" {
  line = "<p end='5s'><span begin='1s' end='2s'>for</span><span begin='3s' end='4s'>ev</span>"
    + "<span begin='6s' end='7s'>er</span></p>"
  expect timed_words(line) == ["forever 1..4"]
  expect not words_in(line)[0].is_whole()
}

test "untimed punctuation doesn't stretch a word" {
  expect timed_words("<p end='9s'>(<span begin='1s' end='2s'>oh</span>), ♪</p>")
    == ["(oh), 1..2", "♪ 0..9"]
}

test "a word that two singers share stays whole" {
  words = words_in("<p ttm:agent='b'>to<span ttm:agent='a'>geth</span>er</p>")
  expect words.map(word => word.voice()) == [Voice { singers: ["a", "b"] }]
}

test "a background vocal isn't joined to the lead" {
  expect spelled("go<span ttm:role='x-bg'>o<span>oh</span></span>on") == "go o-oh on"
}

test "translations and readings aren't words" {
  expect spelled("yes<span ttm:role='x-translation'>mais oui</span>") == "yes"
  expect spelled("<span>愛</span><span tts:ruby='text'>あい</span>してる") == "愛-してる"
}
