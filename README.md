# beercheck

Checks the recipes in a BeerXML 1.0 file, and prints the valid ones in metric or US units. A recipe
whose hop or mash step lacks a required field is rejected, and the record and the field are named.

Build it with `stet build`, which writes tmp/main. Then:

    tmp/main examples/pale-ale.xml                # in metric units
    tmp/main --units us examples/pale-ale.xml
    grep -v INFUSE_AMOUNT examples/pale-ale.xml | tmp/main -

The last of those reads standard input, and says:

    -:71: mash step 1 "Conversion": INFUSE_AMOUNT is missing (required when TYPE is Infusion)
    -:3: recipe 1 "Towpath Pale Ale" is rejected: 1 problem

It exits with 0 if every recipe is valid, 1 if a recipe or the file is rejected, 2 for a wrong option,
a wrong table or a file that can't be read, and 3 if the output couldn't be written.

## Scaling

    tmp/main --batch 5.5gal --efficiency 65 examples/pale-ale.xml

**`--batch SIZE`** scales each recipe to your batch. SIZE is a number above zero, then `L` or `gal` (US)
in any case, with or without a space. The unit is required, and doesn't choose the units that are printed.

A recipe's *scale factor* is SIZE divided by its BATCH_SIZE. That multiplies the batch size, the boil
size, the amount of every fermentable, hop and yeast, and the water that any mash step adds. The boil
size is scaled in plain proportion, with no allowance for your own kettle's boil-off. Under "Batch size",
"Scaled from" has the file's size, and "Scale factor" has the factor, for the spices and finings that
the sheet leaves out.

**`--efficiency PERCENT`** adjusts each All Grain or Partial Mash recipe to your efficiency. PERCENT is a
number from 10 to 100, and a `%` may follow it. It changes nothing in an Extract recipe.

A recipe's *grain factor* is its EFFICIENCY divided by PERCENT. On top of any scale factor, that
multiplies each fermentable whose TYPE is Grain or Adjunct, unless its ADD_AFTER_BOIL is TRUE, and the
water that any mash step adds, so that the mash stays as thick. "Efficiency" then shows yours, and
"Adjusted from" shows the file's.

The two work alone or together. Nothing else is scaled, and an amount is rounded only once, when it's
printed. A recipe that would be scaled from a BATCH_SIZE or an EFFICIENCY of zero is rejected.

## Required fields

| Record | Always needs | By its TYPE |
|-|-|-|
| HOP | NAME, VERSION, ALPHA, AMOUNT, USE, TIME | |
| MASH_STEP | NAME, VERSION, TYPE, STEP_TEMP, STEP_TIME | Infusion: INFUSE_AMOUNT |
| FERMENTABLE | NAME, VERSION, TYPE, AMOUNT, YIELD, COLOR | |
| YEAST | NAME, VERSION, TYPE, FORM, AMOUNT | |
| MASH | NAME, VERSION, GRAIN_TEMP | |
| RECIPE | NAME, VERSION, TYPE, BATCH_SIZE, BOIL_SIZE, BOIL_TIME | All Grain, Partial Mash: EFFICIENCY, MASH |

A blank field counts as missing. An optional value that's missing is left out, or printed as `-`.

To require more, give a CSV table, or several:

    tmp/main --require examples/club-rules.csv examples/pale-ale.xml

That rejects the sample, whose dry hop has no FORM. A table looks like this:

    record,type,field
    HOP,Dry Hop,FORM
    HOP,USE=Aroma,ORIGIN
    MASH_STEP,*,RAMP_TIME

`record` is one of those above, or STYLE. `type` is a value of its USE, TYPE or FORM, or `*` for all of
them, which is the only choice for a MASH or a STYLE.
Aroma is both a USE and a TYPE of hop, so say which. `field` is any tag, even one that isn't BeerXML's.

## Doing without a number

    grep -v YIELD examples/pale-ale.xml | tmp/main --allow-missing yield -

**`--allow-missing FIELD`** lets you read a recipe that lacks a number, or has it blank. It can be
repeated. FIELD is the tag, in any case, of a quantity that the built-in requirements ask for. Any other,
such as NAME, VERSION or OG, exits with 2.

| FIELD | May then be missing from |
|-|-|
| AMOUNT | a fermentable or a yeast, but not a hop |
| YIELD, COLOR | a fermentable |
| GRAIN_TEMP | the mash |
| BOIL_SIZE, BOIL_TIME | the recipe |
| BATCH_SIZE | the recipe, unless you give `--batch` |
| EFFICIENCY | the recipe, unless you give `--efficiency` and it's All Grain or Partial Mash |
| ALPHA, TIME, STEP_TEMP, STEP_TIME, INFUSE_AMOUNT | nothing, since an incomplete hop or mash step always rejects its recipe |

The gap brings no complaint, and is printed like any missing optional value, scaled or not. In a table
it's a dash, and a column that no row fills is left out. In a summary it has no line.

A value that's there but unreadable or impossible still rejects the recipe, and your own tables still
apply in full, even to a field that you've allowed to be missing.

## What's left out

Equipment, water profiles, miscellaneous ingredients, the fermentation schedule and carbonation aren't
checked or shown, and a printed recipe ends by naming those that it has. Nor are a style's ranges,
tasting notes, an ingredient's notes and minor details, or the display fields that programs add, such as
DECOCTION_AMT, though a table can require that they're there. Nothing is estimated, such as bitterness.

## What's proved, and what's tested

The proofs begin at the tree of elements that the XML reader returns, and are about runs that don't
crash. An *item* is a grain, a hop, a yeast or a mash step. A gap is *excused* if `--allow-missing`
covers it, as the table of FIELDs above says, and none of your tables asks for it.

| Proved | Where the proof stops, and only tests go on |
|-|-|
| Every item that has its proper tag, anywhere inside a RECIPE, is found, once and in order, with just its fields that aren't blank, or else the recipe is rejected. | What counts as blank. Noticing an item whose tag is misspelled. That a well-placed item isn't called misplaced. Finding the MASH and the STYLE. |
| A recipe is rejected if an item's name, type, amount, alpha, use, time or step temperature stands directly in a list, such as MASH_STEPS. | Other loose fields, and unknown records in a list. |
| In an accepted recipe, every record has each field that the built-in requirements and your parsed table ask of its type, in any letter case, unless the gap is excused. Separately, and whatever you allow, each hop has a name, an alpha, an amount, a use and a time, each step a name, a type, a temperature and a time, and each infusion its water. | That the rest of the built-in requirements match the table above. |
| A table that isn't refused gives as many requirements as it has rows below its header. | What each row means, and joining several tables. |
| A rejection lists every missing field that isn't excused, and none that is. It also lists each zero that the recipe would be scaled from, with its record. | Naming the record, and printing that list. |
| A recipe is accepted exactly when nothing is misplaced, every gap in what's required is excused, the check of values objects to none, and it wouldn't be scaled from zero. So scaling lets no rejected recipe through. | Which values that check allows. |
| Without `--allow-missing`, no gap is excused, and a recipe that's accepted without it is accepted with it, with the same records and scaling. Whatever you allow, your parsed table applies in full, and an accepted recipe has the BATCH_SIZE and the EFFICIENCY that it's scaled from. | Reading FIELD. That the printed text then stays the same too, and that a gap is reported only once. |
| There's a sheet for each accepted recipe. After a rejected one, or a record outside any recipe, the exit code isn't 0. | Printing the sheets, and which code it is. |
| Scaled or not, a table of items has a row for each one of its kind, in order, with a dash for a missing value. Every row is handed to the library's formatter, once and in order, whether the table is lined up or has a cell too long for that, and the table is just what comes back. A summary line is only given for a value that the file has, or to say how that was scaled. | Which tables, columns and summary lines a sheet has, which of the two layouts a table gets, the formatter itself, and putting the sheet together. |
| A quantity's text is the file's number, after any scaling, to within half a last digit, by the legal pound and gallon, with the label of a unit that suits its field and the system that you asked for. What rounds to zero may instead be given as, say, `<0.01 oz`. | Splitting a number into its sign, digits and exponent. Parsing the command line. The choice among suitable units, such as pounds or ounces, the count of places, ties, and when `<` is used. |
| Before that one rounding, every weight and volume is the stored one times exactly its recipe's scale factor, and its grain factor where that applies. An adjusted efficiency is yours, and no other number changes. "Scaled from", "Scale factor" and "Adjusted from" give what they say. | Reading SIZE and PERCENT, including SIZE's gallons. That those three lines appear, and where. |
| Before rounding, no number changes without the two options, no amount changes when a recipe is scaled to its own size and efficiency, and no item's amount is scaled to zero. | That the printed text then stays the same too. |

Decoding the file and reading its XML are only tested. The tests also compare whole sheets and
rejections with a separate model (src/model.tests), on made-up recipes and tables.

Checked at run time: a number or a choice that's about to be printed can be read, and a size or an
efficiency that's scaled from is above zero. If a bug let a bad one through, the command would stop
rather than print a zero.
