#!/bin/sh
# Runs the built program, $PROGRAM, on real files.
set -e

mkdir course
printf 'c c K\nk k K\nlong-a a_e EY\n' > course/patterns.txt
printf 'Letters: c k\nMagic e: long-a\n' > course/lessons.txt
printf 'CAKE  K EY1 K\n' > course/pronunciations.txt

echo 'Cake!' | "$PROGRAM" --course course --through 1 > out
grep -F 'lesson 2 (Magic e) unlocks 1 word' out

echo 'Cake!' | "$PROGRAM" --course course/ --through 2 > out
grep -F 'Band: ready' out

code=0
printf 'caf\351' | "$PROGRAM" --course course --through 2 2> err || code=$?
[ "$code" = 2 ]
grep -F 'standard input' err

# A report that can't be written mustn't pass for one that was.
if [ -w /dev/full ]; then
  code=0
  echo 'Cake!' | "$PROGRAM" --course course --through 2 > /dev/full 2> err || code=$?
  [ "$code" = 3 ]
  grep -F 'the output is incomplete' err
fi

# A course's file can't be a link to one outside its folder.
mv course/lessons.txt elsewhere.txt
ln -s ../elsewhere.txt course/lessons.txt
code=0
echo 'Cake!' | "$PROGRAM" --course course --through 2 > out 2> err || code=$?
[ "$code" = 2 ]
[ ! -s out ]
grep -F 'lessons.txt' err
