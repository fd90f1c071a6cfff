# beercheck

Checks the recipes in a BeerXML 1.0 file, and prints the valid ones in metric or US units. A recipe
whose hop or mash step lacks a required field is rejected, and the record and the field are named.

Build it with `stet build`, which writes tmp/main. Then:

    tmp/main examples/pale-ale.xml                # in metric units
    tmp/main --units us examples/pale-ale.xml
    grep -v INFUSE_AMOUNT examples/pale-ale.xml | tmp/main -

The last of those reads standard input, and says:

    -:71: mash step 1 "Conversion": INFUSE_AMOUNT is missing (required when TYPE is Infusion)
    -:3: recipe 1 "Towpath Pale Ale" is rejected: 1 problem

It exits with 0 if every recipe is valid, 1 if a recipe or the file is rejected, 2 for a wrong option,
a wrong table or a file that can't be read, and 3 if the output couldn't be written.

## Required fields

| Record | Always needs | By its TYPE |
|-|-|-|
| HOP | NAME, VERSION, ALPHA, AMOUNT, USE, TIME | |
| MASH_STEP | NAME, VERSION, TYPE, STEP_TEMP, STEP_TIME | Infusion: INFUSE_AMOUNT |
| FERMENTABLE | NAME, VERSION, TYPE, AMOUNT, YIELD, COLOR | |
| YEAST | NAME, VERSION, TYPE, FORM, AMOUNT | |
| MASH | NAME, VERSION, GRAIN_TEMP | |
| RECIPE | NAME, VERSION, TYPE, BATCH_SIZE, BOIL_SIZE, BOIL_TIME | All Grain, Partial Mash: EFFICIENCY, MASH |

A blank field counts as missing. An optional value that's missing is left out, or printed as `-`.

To require more, give a CSV table, or several:

    tmp/main --require examples/club-rules.csv examples/pale-ale.xml

That rejects the sample, whose dry hop has no FORM. A table looks like this:

    record,type,field
    HOP,Dry Hop,FORM
    HOP,USE=Aroma,ORIGIN
    MASH_STEP,*,RAMP_TIME

`record` is one of those above. `type` is a value of its USE, TYPE or FORM, or `*` for all of them.
Aroma is both a USE and a TYPE of hop, so say which. `field` is any tag, even one that isn't BeerXML's.

## What's left out

Equipment, water profiles, miscellaneous ingredients, the fermentation schedule and carbonation aren't
checked or shown, and a printed recipe ends by naming those that it has. Nor are a style's ranges,
tasting notes, an ingredient's notes and minor details, or the display fields that programs add, such as
DECOCTION_AMT, though a table can require that they're there. Nothing is estimated, such as bitterness.

## What's proved, and what's tested

Proved, for the records that were found in the file:
- In an accepted recipe, every record has each field that the built-in requirements and your parsed
  table ask of its type. A separate claim says that each hop has a name, an alpha, an amount,
  a use and a time, each mash step a name, a type, a temperature and a time, and each infusion its water.
- A rejection lists every missing field, with its record.
- A recipe is accepted if nothing is missing or misplaced, and the check of values objects to none.
- A number that's converted to a unit is within half a last digit of the exact answer, by the legal
  definitions of the pound and the gallon.

Only tested: reading the XML, its numbers and your table; finding the records, and matching their
declared types; which values are allowed; choosing each field's unit; and the text of the printed recipe
and the messages, including that a missing value never appears as zero.
