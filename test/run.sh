#!/bin/sh
# Tests the output and exit codes of the built program, $PROGRAM. It runs in an empty folder.
set -eu

# Runs a command, saves what it prints in the files out and err, and checks its exit code.
expect_exit() {
  expected_code=$1
  shift
  code=0
  "$@" > out 2> err || code=$?
  if [ "$code" != "$expected_code" ]; then
    echo "$*: expected exit code $expected_code, but got $code: $(cat err)"
    exit 1
  fi
}

expect_text() {
  grep -qF -- "$2" "$1" || { echo "expected '$2' in $1, but got: $(cat "$1")"; exit 1; }
}

# Writes a recipe with $1 hops, each of which has the fields in $2.
write_recipe() {
  echo '<RECIPES><RECIPE><NAME>Hoppy</NAME><VERSION>1</VERSION><TYPE>Extract</TYPE>'
  echo '<BATCH_SIZE>20</BATCH_SIZE><BOIL_SIZE>25</BOIL_SIZE><BOIL_TIME>60</BOIL_TIME><HOPS>'
  awk -v count="$1" -v fields="$2" \
    'BEGIN { for (i = 0; i < count; i++) print "<HOP>" fields "</HOP>" }'
  echo '</HOPS></RECIPE></RECIPES>'
}

expect_count() {
  count=$(grep -cF -- "$2" "$1" || true)
  [ "$count" = "$3" ] || { echo "expected '$2' $3 times in $1, but got $count"; exit 1; }
}

untimed='<NAME>Saaz</NAME><VERSION>1</VERSION><ALPHA>3.5</ALPHA><AMOUNT>0.05</AMOUNT><USE>Boil</USE>'

# However large the recipe, every hop is printed, or every incomplete one is named.
write_recipe 50000 "$untimed<TIME>60</TIME>" > complete.xml
expect_exit 0 "$PROGRAM" --units us complete.xml
expect_count out '1.76 oz' 50000
expect_exit 0 "$PROGRAM" --batch '10 gal' --efficiency 60% complete.xml
expect_count out '94.6 g' 50000

write_recipe 50000 "$untimed" > incomplete.xml
expect_exit 1 "$PROGRAM" incomplete.xml
expect_count err 'TIME is missing' 50000
[ ! -s out ]

# Every yeast without an amount is printed once that's allowed, but no hop without a time is.
expect_exit 1 "$PROGRAM" --allow-missing TIME incomplete.xml
expect_count err 'TIME is missing' 50000
write_recipe 50000 '<NAME>Packet</NAME><VERSION>1</VERSION><TYPE>Ale</TYPE><FORM>Dry</FORM>' |
  sed 's/HOP/YEAST/g' > packets.xml
expect_exit 0 "$PROGRAM" --allow-missing amount --batch 10L packets.xml
expect_count out 'Packet  Ale   Dry' 50000

# A long tag isn't copied for each element inside it. This takes well under a second.
tag=$(head -c 4000000 /dev/zero | tr '\0' X)
{
  write_recipe 0 '' | sed '$d'
  echo "</HOPS><$tag>"
  awk 'BEGIN { for (i = 0; i < 300000; i++) print "<A><B/></A>" }'
  echo "</$tag></RECIPE></RECIPES>"
} > long-tag.xml
expect_exit 0 timeout 20 "$PROGRAM" long-tag.xml

# Water is noticed at a depth of 250, after 300,000 blank elements in MISCs that are as deep.
{
  write_recipe 0 '' | sed '$d'
  echo '</HOPS>'
  awk 'function put(text, count) { while (count-- > 0) print text }
    BEGIN {
      put("<MISC>", 250); put("<A/>", 300000); put("</MISC>", 250)
      put("<A>", 250); print "<WATER>Burton</WATER>"; put("</A>", 250)
    }'
  echo '</RECIPE></RECIPES>'
} > deep.xml
expect_exit 0 timeout 20 "$PROGRAM" deep.xml
expect_text out 'not checked or shown: water profiles.'

# A recipe that couldn't be written doesn't count as printed.
if [ -c /dev/full ]; then
  expect_exit 3 sh -c '"$PROGRAM" complete.xml > /dev/full'
  expect_text err 'the output is incomplete'
fi

expect_exit 2 "$PROGRAM" missing
expect_text err 'no such file or folder'

expect_exit 0 "$PROGRAM" --help
expect_text out usage
