#!/bin/sh
# Marks a script of 2,000 scenes, which is ten times as long as a feature. The draft has no numbers,
# and all of it is rewrapped. In each hundred scenes, one is cut, one is reworded and one is added.
set -e

write_script() {
  awk -v is_draft="$1" 'BEGIN {
    for (scene = 1; scene <= 2000; scene++) {
      if (is_draft && scene % 100 == 10) continue
      printf "INT. ROOM %d - DAY%s\n\n", scene % 30, is_draft ? "" : " #" scene "#"
      seed = scene
      for (speech = 0; speech < 8; speech++) {
        print "SINGER " (scene + speech) % 12
        if (is_draft && scene % 100 == 20 && speech == 3) printf "Well, "
        for (word = 1; word <= 20; word++) {
          seed = seed * 16807 % 2147483647
          printf "w%d%s", seed % 499, word % (is_draft ? 4 : 5) ? " " : "\n"
        }
        print ""
      }
      if (is_draft && scene % 100 == 30) printf "EXT. PIER - NIGHT\n\nFireworks.\n\n"
    }
  }'
}

write_script 0 > white
write_script 1 > draft
"$PROGRAM" white draft > summary

[ "$(grep -c '^\.OMITTED #[0-9]*10#$' draft)" = 20 ]
[ "$(grep -c '^EXT. PIER - NIGHT #[0-9]*30A#$' draft)" = 20 ]
[ "$(grep -c '^Well, .*\*$' draft)" = 20 ]
[ "$(grep -c '\*' draft)" = 20 ]

# The same draft, with a day for each scene and one for them all.
mv draft marked
write_script 1 > draft
{ seq 2000 | sed 's/.*/Day &: &/'; echo "All: $(seq -s ' ' 2000)"; } > days
"$PROGRAM" white draft --schedule days > summary

cmp draft marked
[ "$(grep -c '^Day ' summary)" = 40 ]
[ "$(grep -c '^  Changed ' summary)" = 40 ]
[ "$(grep -c '^  Cast dropped: ' summary)" = 20 ]
[ "$(sed -n '/^On no day:$/,$p' summary | grep -c '^  Added ')" = 20 ]

# The same draft, with every scene called new and given a number, in reverse order.
write_script 1 > draft
"$PROGRAM" white draft $(awk '/^(INT|EXT)\. / { print "--number", NR "=" 2000 - seen++ "c" }' draft) > summary

seq 2000 -1 1 > expected
sed -n 's/.* #\([0-9]*\)C#$/\1/p' draft | cmp - expected
[ "$(grep -c '^\.OMITTED ' draft)" = 2000 ]

# One song of 20,000 equal lines, which is the most work for finding the lines that stand.
write_song() {
  awk -v is_draft="$1" 'BEGIN {
    print "INT. HALL #1#\n\nJO"
    for (line = 0; line < 20000; line++) print is_draft && line % 1000 == 0 ? "~Come along" : "~All aboard"
  }'
}

write_song 0 > white
write_song 1 > draft
"$PROGRAM" white draft > summary

[ "$(grep -c '^~Come along.*\*$' draft)" = 20 ]
[ "$(grep -c '\*' draft)" = 20 ]

# One scene of 5,000 speeches, put in reverse order. Just the first is cut.
write_speeches() {
  awk -v is_draft="$1" 'BEGIN {
    print "INT. HALL #1#"
    for (at = is_draft; at < 5000; at++) {
      speech = is_draft ? 5000 - at : at
      printf "\nSINGER %d\nI have said it %d times,\nand I will say it again.\n", speech % 3, speech
    }
  }'
}

write_speeches 0 > white
write_speeches 1 > draft
"$PROGRAM" white draft > summary

grep -q 'starred; 1 speech of SINGER 0 cut)$' summary

# A crowd of 5,000 speaking parts, whom the draft also names in one paragraph of action.
write_crowd() {
  awk -v is_draft="$1" -v cue="$2" -v name="$3" 'BEGIN {
    print "INT. HALL #1#"
    for (at = 0; at < 5000; at++) printf "\n%s %d\nHere.\n", cue, at
    print "\nEXT. YARD #2#\n\nRain."
    for (at = 0; is_draft && at < 5000; at++) printf "%s %d bows.\n", name, at
  }'
}

write_crowd 0 SINGER Singer > white
write_crowd 1 SINGER Singer > draft
echo 'Mon: 2' > days
"$PROGRAM" white draft --schedule days --match 15003=2 > summary

[ "$(grep '^  Cast added: ' summary | tr ',' '\n' | grep -c SINGER)" = 5000 ]

write_crowd 0 @歌手 歌手 > white
write_crowd 1 @歌手 歌手 > draft
"$PROGRAM" white draft --schedule days --match 15003=2 > summary

[ "$(grep '^  Cast added: ' summary | tr ',' '\n' | grep -c 歌手)" = 5000 ]

# The script is pasted below itself, so that each number is on two scenes.
write_script 0 > white
cat white white > draft
"$PROGRAM" white draft 2> questions && exit 1

grep -q '^revmark: 4,*000 scenes are uncertain' questions

# The last scene is cut from above 20,000 closing paragraphs, and the draft is then marked again.
seq 20000 | sed 's/.*/> Credit & <\n/' > credits
{ write_script 0; cat credits; } > white
{ write_script 0 | sed '/#2000#$/,$d'; cat credits; } > draft
"$PROGRAM" white draft > summary

[ "$(sed 1d summary)" = 'Omitted 2000: INT. ROOM 20 - DAY' ]
grep -A2 '^\.OMITTED #2000#$' draft | grep -q '^> Credit 1 <$'
cp draft marked
"$PROGRAM" white draft --again > summary 2> warning
cmp draft marked
