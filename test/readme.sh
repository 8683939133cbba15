#!/bin/sh
# Follows README.md from an empty folder, and expects each example to print what the page says.
. test/helpers/user.sh

# Splits the page into its commands, each program, and the block of text that follows each program.
awk -v to="$work" '
  /^```sh$/   { file = to "/commands.sh"; next }
  /^```stet$/ { file = to "/example" ++count ".stet"; awaits_output = 1; next }
  /^```text$/ { if (awaits_output) file = to "/example" count ".txt"; awaits_output = 0; next }
  /^```$/     { file = ""; next }
  file        { print >file }
' README.md

cd "$work"
sed 's|PATH/TO/THIS/FOLDER|"$package"|' commands.sh >setup.sh
quietly . ./setup.sh

for example in "$work"/example*.stet; do
  cp "$example" src/main.stet
  stet run >printed.txt
  diff "${example%.stet}.txt" printed.txt
done
