#!/bin/sh
# A spouts.txt that would never finish being read doesn't stop the built program, PROGRAM.
set -e
printf 'name,price,protein_min,protein_max,ash_min,ash_max,order\nFeed,190,,,,,\n' > grades.csv
printf 'name,flow,protein,ash,reach,lane\nBran,2050,15.8,6.1,Feed,Feed\n' > streams.csv

for make_sheet in 'mkfifo' 'ln -s /dev/zero' 'ln -s spouts.txt'; do
  $make_sheet spouts.txt
  timeout 20 "$PROGRAM" . --print > printed.txt
  grep -q '^Bran   2,050  Feed$' printed.txt
  rm spouts.txt
done
