#!/bin/sh
# Tries the built program, $PROGRAM, on real links, pipes and file times. It runs in an empty folder.
set -eu

# Runs a command, saves what it prints in the files out and err, and checks its exit code.
expect_exit() {
  expected_code=$1
  shift
  code=0
  "$@" > out 2> err || code=$?
  if [ "$code" != "$expected_code" ]; then
    echo "$*: expected exit code $expected_code, but got $code: $(cat err)"
    exit 1
  fi
}

expect_text() {
  grep -qF -- "$2" "$1" || { echo "expected '$2' in $1, but got: $(cat "$1")"; exit 1; }
}

# Surveys the estate, and checks the exit code and how many units are covered today.
expect_survey() {
  expect_exit "$1" "$PROGRAM" kinds estate --today 2027-01-08
  expect_text out " $2 "
}

certificate='gas 2026-06-01.pdf'
echo 'gas: 1 year' > kinds
mkdir -p estate/mill/1/a estate/mill/1/b outside
echo scan > "estate/mill/1/a/$certificate"
filed="estate/mill/1/b/$certificate"
expect_survey 1 '1 of 2'

# Neither an empty file, a pipe nor a link to a device is a certificate.
touch "$filed"
expect_survey 1 '1 of 2'
rm "$filed"
mkfifo "$filed"
expect_survey 1 '1 of 2'
ln -sf /dev/zero "$filed"
expect_survey 1 '1 of 2'

# A link counts for as long as it resolves, even if it leads out of the estate.
ln -sf "$PWD/outside/$certificate" "$filed"
expect_survey 1 '1 of 2'
echo scan > "outside/$certificate"
expect_survey 0 '2 of 2'
rm "$filed"
ln -s ../a estate/mill/1/b/shared
expect_survey 0 '2 of 2'

# A dangling certificate is just discounted, but a building that has gone isn't all clear.
ln -s gone "estate/$certificate"
expect_survey 0 '2 of 2'
expect_text out 'discounted: the link leads nowhere'
ln -s gone estate/wharf
expect_survey 1 '2 of 2'
rm estate/wharf estate/mill/1/b/shared

# File times change nothing, even for a file that has no date in its name.
echo scan > estate/mill/1/b/gas.pdf
expect_survey 1 '1 of 2'
mv out before
for time in 1990-01-01 2027-01-01; do
  touch -d "$time" estate/mill/1/*/*
  expect_survey 1 '1 of 2'
  diff before out
done

# A name needn't be UTF-8, and can't send an escape to the terminal.
odd=$(printf 'caf\351\033[2J')
mkdir "estate/mill/1/$odd"
echo scan > "estate/mill/1/$odd/$odd $certificate"
ln -s "../$odd" estate/mill/1/b/shared
expect_survey 0 '3 of 3'
if grep -q "$(printf '\033')" out; then echo 'an escape was printed'; exit 1; fi

# Links to other levels add no units, and are listed. They don't withhold the all clear.
rm -r estate
for unit in mill/1/a shed/1/a shed/2/a; do
  mkdir -p "estate/$unit"
  echo scan > "estate/$unit/gas 2026-02-01.pdf"
done
ln -s ../shed estate/mill/see
ln -s mill/1/a estate/fav
expect_survey 0 '3 of 3'
sed -n '/^Renewals/,$p' out > end
diff - end <<END
Renewals that would cover the most units:
LAST DAY    KIND  DOCUMENT                     UNITS  WHICH
2027-01-31  gas   mill/1/a/gas 2026-02-01.pdf      1  mill/1/a
2027-01-31  gas   shed/1/a/gas 2026-02-01.pdf      1  shed/1/a
2027-01-31  gas   shed/2/a/gas 2026-02-01.pdf      1  shed/2/a

Files to check:
FILE      REMARK
fav       discounted: the link leads to another level of the estate
mill/see  discounted: the link leads to another level of the estate
END

expect_exit 2 "$PROGRAM" kinds missing
expect_text err 'no such file or folder'
expect_exit 2 "$PROGRAM" kinds kinds
expect_exit 3 sh -c '"$PROGRAM" kinds estate > /dev/full'

expect_exit 0 "$PROGRAM" --help
expect_text out usage
