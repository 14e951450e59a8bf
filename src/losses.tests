// Checks that neither export loses anything silently, wherever it is in a song.
import ./helpers { Parsed, ttml }
import ./loss_model { Loss }
import ./normalize
import ./sheet
import ./sheet_losses

// Unlike the report, this has every place.
pub fn all_listed(lost: Losses) -> List<Loss> {
  var listed = List<Loss>()
  for what, places in lost.places {
    for (line, _) in places { listed.push((what, line)) }
  }

  listed.sorted()
}

// An attribute can go at each @, a text at each $, and an element at each $ or #. The sheet has all
// of this song, so no other loss can stand in for theirs.
const skeleton = "#<head@>$<metadata@>$<ttm:title@>Song$</ttm:title></metadata></head>"
  + "<body@>#<p@>$<span@>la$</span></p></body>"

// Returns the skeleton with one thing added, in each of the ways that it can be.
fn skeleton_with_extra() -> Text {
  at = each(List.filled_by(skeleton.size, i => i).filter(i => skeleton[i] is '@' | '$' | '#'))
  extra = match skeleton[at] {
    '@' => each(" extra='1'", " ttm:extra='1'")
    '$' => each(" extra", "<ttm:extra/>")
    else => "<ttm:extra/>"
  }

  ttml("{skeleton[..at]}{extra}{skeleton[at..]}".replace("@", "").replace("$", "").replace("#", ""))
}

test "wherever something is added to a song, each export has it or lists a loss" {
  song = Parsed(skeleton_with_extra()).song()
  expect sheet.write(song).contains("extra") == all_listed(sheet_losses.find(song)).is_empty()
  expect normalize.write(song).text.contains("extra")
}

test "wherever a comment or an instruction is, each export lists just that" {
  plain = ttml(skeleton.replace("@", "").replace("$", "").replace("#", ""))
  at = each(
    List
      .filled_by(plain.size + 1, i => i)
      .filter(i => i == 0 or plain[i - 1] == '>' or plain.get(i) == '<')
  )
  remark = each("<!-- note -->", "<?editor note?>", "<?xml-stylesheet href='a'?>")
  song = Parsed("{plain[..at]}{remark}{plain[at..]}").song()
  expected: List<Loss> = [("XML comments and processing instructions", 1 + plain[..at].count("\n"))]
  expect all_listed(sheet_losses.find(song)) == expected
  expect all_listed(normalize.write(song).lost) == expected
}
