# beercheck

Homebrewers trade recipes as BeerXML 1.0 files. beercheck is a command that checks the recipes in such
a file, and prints the valid ones in metric or US units. If a hop, a mash step or another record lacks a
required field, it rejects that recipe, and names the record and the field. It never takes a missing
value for zero. It can also scale a recipe to your own batch size and efficiency.

## Checking and printing a recipe

Run `stet build` in this folder, which writes the program to tmp/main. Then give it a file:

    tmp/main --units us examples/pale-ale.xml

That recipe is complete, so the program prints its *sheet*:

    Towpath Pale Ale
    ================
    Style             English Pale Ale
    Type              All Grain
    Brewer            Sam Cooper
    Batch size        5.00 gal
    Boil size         6.50 gal
    Boil time         60 min
    Efficiency        72.0%
    Original gravity  1.052

    Fermentables
      Name          Amount  Type   Yield    Color
      Maris Otter  9.00 lb  Grain  81.0%   3.0 °L
      Crystal 60   0.75 lb  Grain  74.0%  60.0 °L

    Hops
      Name                 Amount  Use        Time  Alpha  Form
      Challenger          1.25 oz  Boil     60 min   7.5%  Pellet
      East Kent Goldings  1.00 oz  Dry Hop     4 d   5.0%  -

    Yeast
      Name            Amount  Type  Form    Attenuation
      London Ale  4.23 fl oz  Ale   Liquid        75.0%

    Mash
      Profile             Single infusion
      Grain temperature   68.0 °F
      Sparge temperature  168.1 °F

    Mash steps
      Name        Type         Temperature    Time  Add water   Ramp
      Conversion  Infusion        152.1 °F  60 min   12.15 qt      -
      Mash out    Temperature     168.1 °F  10 min          -  8 min

    Notes
      Let it condition for three weeks.

    In the file, but not checked or shown: equipment.

Leave out `--units us` to get metric units. To read standard input, give `-` as the file. This takes the
water out of the recipe's first mash step, and checks what's left:

    grep -v INFUSE_AMOUNT examples/pale-ale.xml | tmp/main -

This time there's no sheet. The complaints go to standard error, each with its file and line:

    -:71: mash step 1 "Conversion": INFUSE_AMOUNT is missing (required when TYPE is Infusion)
    -:3: recipe 1 "Towpath Pale Ale" is rejected: 1 problem

Each recipe in a file is judged by itself, so the valid ones are printed even if another is rejected.
The program exits with 0 if every recipe is valid, 1 if a recipe or the file is rejected, 2 for a wrong
option, a wrong table or a file that can't be read, and 3 if the output couldn't be written.

## Required fields

These requirements are built in:

| Record | Always needs | By its TYPE |
|-|-|-|
| HOP | NAME, VERSION, ALPHA, AMOUNT, USE, TIME | |
| MASH_STEP | NAME, VERSION, TYPE, STEP_TEMP, STEP_TIME | Infusion: INFUSE_AMOUNT |
| FERMENTABLE | NAME, VERSION, TYPE, AMOUNT, YIELD, COLOR | |
| YEAST | NAME, VERSION, TYPE, FORM, AMOUNT | |
| MASH | NAME, VERSION, GRAIN_TEMP | |
| RECIPE | NAME, VERSION, TYPE, BATCH_SIZE, BOIL_SIZE, BOIL_TIME | All Grain, Partial Mash: EFFICIENCY, MASH |

A blank field counts as missing. An optional value that's missing is left out, or printed as `-`.

### Requiring more

To require more fields, give `--require` a CSV table. You can repeat the option to use several tables.

    tmp/main --require examples/club-rules.csv examples/pale-ale.xml

That rejects the sample, whose dry hop has no FORM. A table has one rule in each row:

    record,type,field
    HOP,Dry Hop,FORM
    HOP,USE=Aroma,ORIGIN
    MASH_STEP,*,RAMP_TIME

- `record` is one of the records above, or STYLE.
- `type` is a value of that record's USE, TYPE or FORM. Aroma is both a USE and a TYPE of hop, so say
  which you mean. A `*` covers every such record, and is the only choice for a MASH or a STYLE.
- `field` is any tag, even one that isn't BeerXML's.

A rule applies only to the records that match it. So a rule for a STYLE passes a recipe that has none,
unless you also ask for one with `RECIPE,*,STYLE`. In the same way, a rule for a hop's TYPE, such as
`HOP,Bittering,BETA`, passes a hop that declares no TYPE.

### Doing without a number

    grep -v YIELD examples/pale-ale.xml | tmp/main --allow-missing yield -

**`--allow-missing FIELD`** lets you read a recipe that lacks a number, or has it blank. It can be
repeated. FIELD is the tag, in any case, of a quantity that the built-in requirements ask for. Any other,
such as NAME, VERSION or OG, exits with 2.

| FIELD | May then be missing from |
|-|-|
| AMOUNT | a fermentable or a yeast, but not a hop |
| YIELD, COLOR | a fermentable |
| GRAIN_TEMP | the mash |
| BOIL_SIZE, BOIL_TIME | the recipe |
| BATCH_SIZE | the recipe, unless you give `--batch` |
| EFFICIENCY | the recipe, unless you give `--efficiency` and it's All Grain or Partial Mash |
| ALPHA, TIME, STEP_TEMP, STEP_TIME, INFUSE_AMOUNT | nothing, since an incomplete hop or mash step always rejects its recipe |

The gap brings no complaint, and is printed like any missing optional value, scaled or not. In a table
it's a dash, and a column that no row fills is left out. In a summary it has no line.

A value that's there but unreadable or impossible still rejects the recipe, and your own tables still
apply in full, even to a field that you've allowed to be missing.

## Scaling

    tmp/main --batch 5.5gal --efficiency 65 examples/pale-ale.xml

**`--batch SIZE`** scales each recipe to your batch. SIZE is a number above zero, then `L` or `gal` (US)
in any case, with or without a space. The unit is required, and doesn't choose the units that are printed.

A recipe's *scale factor* is SIZE divided by its BATCH_SIZE. That multiplies the batch size, the boil
size, the amount of every fermentable, hop and yeast, and the water that any mash step adds. The boil
size is scaled in plain proportion, with no allowance for your own kettle's boil-off. Under "Batch size",
"Scaled from" has the file's size, and "Scale factor" has the factor, for the spices and finings that
the sheet leaves out. The factor has three places, or six if it's below 0.1.

**`--efficiency PERCENT`** adjusts each All Grain or Partial Mash recipe to your efficiency. PERCENT is a
number from 10 to 100, and a `%` may follow it. It changes nothing in an Extract recipe.

A recipe's *grain factor* is its EFFICIENCY divided by PERCENT. On top of any scale factor, that
multiplies each fermentable whose TYPE is Grain or Adjunct, unless its ADD_AFTER_BOIL is TRUE, and the
water that any mash step adds, so that the mash stays as thick. "Efficiency" then shows yours, and
"Adjusted from" shows the file's.

The two work alone or together. Nothing else is scaled, and an amount is rounded only once, when it's
printed. A recipe is rejected if it would be scaled from a BATCH_SIZE of zero, or adjusted from an
EFFICIENCY below 10 or above 100.

## What's left out

Equipment, water profiles, miscellaneous ingredients, the fermentation schedule and carbonation aren't
checked or shown, and a printed recipe ends by naming those that it has. An EQUIPMENT, a WATER or a MISC
counts wherever it stands in the recipe, unless it's wholly blank.

Also left out, but not named, are a style's ranges, tasting notes, an ingredient's notes and minor details,
and the display fields that programs add, such as DECOCTION_AMT, though a table can require that they're
there. Nothing is estimated, such as bitterness.

## What's proved, and what's only tested

The proofs cover the middle of the job: finding a recipe's records, judging them, and working out the
numbers to print. They hold for every input, in any run that doesn't crash. Reading the input and laying
out the output are only tested. `stet prove` checks the proofs, and `stet test --scripts` runs the tests.

Below, an *item* is a fermentable, a hop, a yeast or a mash step. A missing field is *excused* if
`--allow-missing` covers it, as the table of FIELDs above says, and none of your tables asks for it.

### Reading the input

Only tests cover the file's encoding and XML, what counts as blank, the digits of a number, and the
command line, including SIZE, PERCENT and FIELD.

### Finding the records

These are proved:

- Unless a recipe is rejected, every properly tagged item in it is found, once and in order, with just
  those of its fields that aren't blank.
- A recipe is rejected if an item's name, type, amount, alpha, use, time or step temperature stands loose
  in a list, such as MASH_STEPS.

It's only tested that misspelled items, other loose fields and unknown records in a list are noticed, and
that a well-placed item isn't called misplaced. Finding the MASH and the STYLE is only tested, and so is
naming what a sheet leaves out.

### Accepting or rejecting a recipe

These are proved:

- A recipe is accepted exactly when nothing is misplaced, every required field is there or excused, no
  value is refused, and it wouldn't be scaled from a BATCH_SIZE of zero or an EFFICIENCY outside 10 to 100.
- Whatever you allow, each hop in an accepted recipe has a name, an alpha, an amount, a use and a time.
  Each mash step has a name, a type, a temperature and a time, and each infusion has its water.
- Each row of a table gives a rule, or else the table is refused. Every rule that reaches the check
  applies in full, whatever you allow.
- The problems that are found in a rejected recipe include every missing field that isn't excused.
- Without `--allow-missing`, nothing is excused. A recipe that's accepted without it is accepted with it,
  with the same records and scaling.
- There are as many sheets as accepted recipes. After a rejected recipe, or a record outside any recipe,
  the exit code isn't 0.

These are only tested:

- The other built-in requirements match the table under "Required fields".
- Each row of your tables means what this page says, and your tables reach the check.
- The values that are refused are just those that are unreadable or impossible.
- Each problem is printed once, with the right words, and is counted rightly. A recipe that's rejected
  for something else gets no complaint about an excused field.
- A valid file exits with 0, and each kind of failure exits with its own code.

### Scaling a recipe

These are proved:

- Before rounding, every weight and volume is the stored one times exactly the scale factor, and the
  grain factor where that applies. An adjusted efficiency is yours, and no other number changes.
- No number changes without `--batch` or `--efficiency`. No amount changes when a recipe is scaled to its
  own size and efficiency, and no item's amount is scaled to zero.
- Scaling lets no rejected recipe through, and no recipe is scaled from a missing BATCH_SIZE or EFFICIENCY.
- No recipe is adjusted from an EFFICIENCY outside 10 to 100.
- If a recipe would be scaled from a BATCH_SIZE of zero, that's among its problems. So is an EFFICIENCY
  outside 10 to 100 that it would be adjusted from, unless that's negative.

It's only tested that a negative EFFICIENCY gets a complaint. If it didn't, a check at run time would
stop the command.

### Printing a sheet

These are proved:

- A table of items has one row for each item of its kind, in order, with a dash for a missing value.
  A summary line appears only for a value that the file has, or to say how that was scaled.
- A printed quantity is the file's number, after any scaling, to within half of its last digit. Its unit
  suits the field and the system that you asked for, and uses the legal pound and gallon. What rounds to
  zero may be given as, say, `<0.01 oz`.
- "Scaled from" and "Adjusted from" give the file's numbers in the same way. "Scale factor" is within 0.5%
  of the exact factor, or else within half a millionth of it. One that rounds to zero may be `<0.000001`.

These are only tested:

- A sheet has the right tables, columns, summary lines and headings, and the right words, such as a hop's
  name and use. So where an option is proved to change no number, only tests show that the text stays
  the same.
- The right one of the suitable units is used, such as pounds or ounces.
- A number has the right count of places, a tie rounds the right way, and `<` appears when it should.
  The scale factor has six places just when it's below 0.1.

### Checked at run time

The program checks that each number or choice that it's about to print can be read, and that a size or an
efficiency that it scales from is above zero. If a bug let a bad one through, the command would stop
rather than print a zero.

### Where the tests are

Each module's tests are beside it in src/. Those in src/report.tests compare whole sheets and rejections
with a separate model, src/model.tests, on the recipes and tables that src/drafts.tests makes up.
The tests in src/main.tests and src/command/ run the whole command, mostly on the recipes in
src/sample_recipes.tests. The script test/run.sh gives large files to the built program.

NOTES.md has the rules that must always hold, and the finer points that this page leaves out.
