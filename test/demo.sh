#!/bin/sh
# Checks the demo's hours of surplus, of a tie, of missing reserve and of shortage.
set -e
mkdir -p tmp
stet build demo/main.stet -o tmp/demo
tmp/demo | tr -s ' ' > tmp/demo.txt
grep -Fx '03:00 - 90,000 - - - 135,000 - 2,000 -' tmp/demo.txt
grep -Fx '07:00 40,000 130,000 37,333 18,667 - 79,000 - - 80.00' tmp/demo.txt
grep -Fx '17:00 40,000 150,000 82,000 41,000 25,000 12,000 - - 150.00' tmp/demo.txt
grep -Fx '18:00 40,000 150,000 90,000 45,000 25,000 - 12,000 - 150.00' tmp/demo.txt
