#!/bin/sh
# Plays whole games with the built program, $PROGRAM. It runs in an empty folder.
set -eu

# Asks for a hint at each turn and plays it. Each answer waits for its prompt, as a person's would.
follow_hints() {
  hint=
  while IFS= read -r line; do
    printf '%s\n' "$line" >&3
    case $line in
      'Try: '*) hint=${line#Try: } ;;
      'Your move'*) echo "${hint:-hint}"; hint= ;;
    esac
  done
}

expect_text() {
  grep -qF -- "$2" "$1" || { echo "expected '$2' in $1, but got: $(cat "$1")"; exit 1; }
}

mkfifo answers
for seed in $(seq 0 19) 18446744073709551615; do
  for side in mouse hunter; do
    "$PROGRAM" --seed $seed --side $side --level hard < answers | follow_hints > answers 3> $side
    expect_text $side 'You win.'
  done

  expect_text mouse 'The seam that tore'
  expect_text hunter 'The seam that held'
done

# A seed that the program picks can be played again.
for options in '--side hunter' '--side hunter --turns 13' '--side mouse --turns 10'; do
  "$PROGRAM" $options < /dev/null > first
  "$PROGRAM" $(sed -n 's/^This game is //p' first) < /dev/null > second
  diff first second
done

# A huge line, or one that isn't text, is only a mistake.
{ head -c 10000000 /dev/zero | tr '\0' x; printf '\n\377\376\n'; } | "$PROGRAM" --side mouse > out
[ "$(grep -c "I don't understand" out)" = 2 ]

# Input that can't be read, such as a folder, exits with 1.
code=0
"$PROGRAM" < . > out 2> errors || code=$?
[ $code = 1 ]
expect_text errors 'mouse-net: '
