#!/bin/sh
# Runs each command of the built program, $PROGRAM, on files far larger and deeper than any song.
set -eu

# Prints a text this many times, with no line breaks.
repeat() { awk -v count="$1" -v text="$2" 'BEGIN { while (count-- > 0) printf "%s", text }'; }

# This has 30,000 lines of three frames each, at 29.97 frames a second, which is exactly 3,003 s.
{
  printf '<tt xmlns:p="http://www.w3.org/ns/ttml#parameter" p:frameRateMultiplier="1000 1001"'
  printf ' xmlns:m="http://www.w3.org/ns/ttml#metadata"><body timeContainer="seq" m:agent="v1">'
  repeat 30000 '<p timeContainer="seq"><span dur="1f">oh </span><span dur="1f">to</span><span dur="1f">day</span></p>'
  printf '</body></tt>'
} > long.ttml
"$PROGRAM" check long.ttml
[ "$("$PROGRAM" words long.ttml --exact | tail -n 1 | cut -f 3)" = 3003 ]
[ "$("$PROGRAM" sheet long.ttml 2> err | tail -n 1)" = '[50:03.00]' ]
[ "$("$PROGRAM" sheet long.ttml --stamps syllables 2> err | tail -n 2 | head -n 1)" \
  = '[50:02.90]v1: <50:02.90>oh <50:02.93>to<50:02.97>day<50:03.00>' ]
[ "$("$PROGRAM" ttml long.ttml 2> err | grep -c '<p ')" = 30000 ]

# This is nested as deeply as the reader allows.
echo "<tt><body><p>$(repeat 253 '<span begin="1s" style="s">')la$(repeat 253 '</span>')</p></body></tt>" > deep.ttml
"$PROGRAM" check deep.ttml
"$PROGRAM" ttml deep.ttml -o flat.ttml 2> err
[ "$("$PROGRAM" sheet flat.ttml 2> err)" = '[04:13.00]la' ]

# This is one word of 5,000 syllables, all cut off. The report mustn't repeat the word for each.
echo "<tt><body><p end='1s'>$(repeat 5000 '<span end="2s">la</span>')</p></body></tt>" > word.ttml
"$PROGRAM" check word.ttml > report || [ $? = 1 ]
[ "$(wc -l < report)" -eq 5000 ]
[ "$(wc -c < report)" -lt 2000000 ]

# This has 100,000 loose marks around one syllable. Finding it mustn't take a search for each.
echo "<tt><body><p>$(repeat 50000 '(<span/>')<span begin='1s' end='2s'>la</span>$(repeat 50000 ' !')</p></body></tt>" > marks.ttml
"$PROGRAM" check marks.ttml
"$PROGRAM" words marks.ttml > marks.tsv
[ "$(cut -f 2 marks.tsv | grep -c '^1.000$')" = 50001 ]
"$PROGRAM" ttml marks.ttml | "$PROGRAM" words - | cmp - marks.tsv

# Nor may each of 5,000 marks, at each of 250 levels, look for the letter in a syllable of 3 MB.
echo "<tt><body><p end='1s'>$(repeat 250 "<span>$(repeat 20 '(<span/>')")$(repeat 3000000 '!')a$(repeat 250 '</span>')</p></body></tt>" > scan.ttml
"$PROGRAM" check scan.ttml

# This is one word of 20,000 syllables and marks of each kind, with as many singers as a label allows.
singers=$(awk 'BEGIN { while (count < 64) printf "v%d ", ++count }')
{
  printf '<tt xmlns:m="http://www.w3.org/ns/ttml#metadata"><body><p end="9s" m:agent="%s">' "$singers"
  repeat 5000 '<span end="1s">la</span>-<span end="2s">~</span><span>,</span>'
  printf '</p></body></tt>'
} > held.ttml
"$PROGRAM" check held.ttml
"$PROGRAM" words held.ttml > held.tsv
[ "$(tail -n 1 held.tsv | cut -f 3)" = 2.000 ]
"$PROGRAM" ttml held.ttml 2> err | "$PROGRAM" words - | cmp - held.tsv

# This is one word of 60,000 syllables, each a second long. Stamping it mustn't take a search for each.
echo "<tt><body><p timeContainer='seq'>$(repeat 60000 '<span dur="1s">♪</span>')</p></body></tt>" > notes.ttml
[ "$("$PROGRAM" sheet notes.ttml --stamps syllables | tr -cd '<' | wc -c)" -eq 60001 ]
[ "$("$PROGRAM" sheet notes.ttml --stamps words 2> err | tr -cd '<' | wc -c)" -eq 2 ]

# Nor may joining 100,000 words into one piece, or looking in them for what seems to be a stamp.
echo "<tt><body><p end='1s'>$(repeat 100000 '&lt;3 ')</p></body></tt>" > hearts.ttml
[ "$("$PROGRAM" sheet hearts.ttml --stamps words | tr -cd '>' | wc -c)" -eq 2 ]

# Two singers take turns for 30,000 lines. Finding a part's row mustn't take a search for each.
{
  printf '<tt xmlns:m="http://www.w3.org/ns/ttml#metadata"><body timeContainer="seq">'
  repeat 15000 '<p dur="1s" m:agent="v1">call</p><p dur="1s" m:agent="v2">answer</p>'
  printf '</body></tt>'
} > turns.ttml
"$PROGRAM" sheet turns.ttml --singer v2 --stamps words -o v2.lrc 2> err
[ "$(grep -c '>answer<' v2.lrc)" = 15000 ]
[ "$(wc -l < v2.lrc)" -eq 30000 ]
grep -q '^lost: what others sing (at .* and 14997 more)$' err

# This has 30,000 forgotten lines, which would all overlap.
echo "<tt xmlns:m='http://www.w3.org/ns/ttml#metadata'><body m:agent='v1'><p end='1s'>la</p>$(repeat 30000 '<p>la</p>')</body></tt>" > forgot.ttml
"$PROGRAM" check forgot.ttml > report || [ $? = 1 ]
[ "$(grep -c 'this line has no times$' report)" = 30000 ]
[ "$(wc -l < report)" -eq 30000 ]

# This has 20,000 marks, inside as many spans that only style as leave room to time them.
echo "<tt><body><p><span begin='1s' end='2s'>la</span>$(repeat 251 '<span style="s">')$(repeat 20000 '<span> !</span>')$(repeat 251 '</span>')</p></body></tt>" > styled.ttml
"$PROGRAM" check styled.ttml
"$PROGRAM" words styled.ttml > styled.tsv
[ "$(cut -f 2 styled.tsv | grep -c '^1.000$')" = 20001 ]
"$PROGRAM" ttml styled.ttml | "$PROGRAM" words - | cmp - styled.tsv

# Each of 30,000 notes has no namespace, and gives its value's prefix a meaning of its own.
{
  printf '<tt xmlns="http://www.w3.org/ns/ttml"><head><metadata>'
  awk 'BEGIN { while (count < 30000) printf "<note xmlns=\"\" xmlns:n=\"u%d\" type=\"n:a\"/>", ++count }'
  printf '</metadata></head></tt>'
} > prefixes.ttml
[ "$("$PROGRAM" ttml prefixes.ttml 2> err | grep -o '<note xmlns=""' | wc -l)" -eq 30000 ]
grep -q '^lost: the namespace prefix n (at .* and 29996 more)$' err
