# beercheck

Checks the recipes in a BeerXML 1.0 file, and prints the valid ones in metric or US units. A recipe
whose hop or mash step lacks a required field is rejected, and the record and the field are named.

Build it with `stet build`, which writes tmp/main. Then:

    tmp/main examples/pale-ale.xml                # in metric units
    tmp/main --units us examples/pale-ale.xml
    grep -v INFUSE_AMOUNT examples/pale-ale.xml | tmp/main -

The last of those reads standard input, and says:

    -:71: mash step 1 "Conversion": INFUSE_AMOUNT is missing (required when TYPE is Infusion)
    -:3: recipe 1 "Towpath Pale Ale" is rejected: 1 problem

It exits with 0 if every recipe is valid, 1 if a recipe or the file is rejected, 2 for a wrong option,
a wrong table or a file that can't be read, and 3 if the output couldn't be written.

## Scaling

    tmp/main --batch 5.5gal --efficiency 65 examples/pale-ale.xml

**`--batch SIZE`** scales each recipe to your batch. SIZE is a number above zero, then `L` or `gal` (US)
in any case, with or without a space. The unit is required, and doesn't choose the units that are printed.

A recipe's *scale factor* is SIZE divided by its BATCH_SIZE. That multiplies the batch size, the boil
size, the amount of every fermentable, hop and yeast, and the water that any mash step adds. The boil
size is scaled in plain proportion, with no allowance for your own kettle's boil-off. Under "Batch size",
"Scaled from" has the file's size, and "Scale factor" has the factor, for the spices and finings that
the sheet leaves out. The factor has three places, or six if it's below 0.1.

**`--efficiency PERCENT`** adjusts each All Grain or Partial Mash recipe to your efficiency. PERCENT is a
number from 10 to 100, and a `%` may follow it. It changes nothing in an Extract recipe.

A recipe's *grain factor* is its EFFICIENCY divided by PERCENT. On top of any scale factor, that
multiplies each fermentable whose TYPE is Grain or Adjunct, unless its ADD_AFTER_BOIL is TRUE, and the
water that any mash step adds, so that the mash stays as thick. "Efficiency" then shows yours, and
"Adjusted from" shows the file's.

The two work alone or together. Nothing else is scaled, and an amount is rounded only once, when it's
printed. A recipe is rejected if it would be scaled from a BATCH_SIZE of zero, or adjusted from an
EFFICIENCY below 10 or above 100.

## Required fields

| Record | Always needs | By its TYPE |
|-|-|-|
| HOP | NAME, VERSION, ALPHA, AMOUNT, USE, TIME | |
| MASH_STEP | NAME, VERSION, TYPE, STEP_TEMP, STEP_TIME | Infusion: INFUSE_AMOUNT |
| FERMENTABLE | NAME, VERSION, TYPE, AMOUNT, YIELD, COLOR | |
| YEAST | NAME, VERSION, TYPE, FORM, AMOUNT | |
| MASH | NAME, VERSION, GRAIN_TEMP | |
| RECIPE | NAME, VERSION, TYPE, BATCH_SIZE, BOIL_SIZE, BOIL_TIME | All Grain, Partial Mash: EFFICIENCY, MASH |

A blank field counts as missing. An optional value that's missing is left out, or printed as `-`.

To require more, give a CSV table, or several:

    tmp/main --require examples/club-rules.csv examples/pale-ale.xml

That rejects the sample, whose dry hop has no FORM. A table looks like this:

    record,type,field
    HOP,Dry Hop,FORM
    HOP,USE=Aroma,ORIGIN
    MASH_STEP,*,RAMP_TIME

`record` is one of those above, or STYLE. `type` is a value of its USE, TYPE or FORM, or `*` for all of
them, which is the only choice for a MASH or a STYLE.
Aroma is both a USE and a TYPE of hop, so say which. `field` is any tag, even one that isn't BeerXML's.

## Doing without a number

    grep -v YIELD examples/pale-ale.xml | tmp/main --allow-missing yield -

**`--allow-missing FIELD`** lets you read a recipe that lacks a number, or has it blank. It can be
repeated. FIELD is the tag, in any case, of a quantity that the built-in requirements ask for. Any other,
such as NAME, VERSION or OG, exits with 2.

| FIELD | May then be missing from |
|-|-|
| AMOUNT | a fermentable or a yeast, but not a hop |
| YIELD, COLOR | a fermentable |
| GRAIN_TEMP | the mash |
| BOIL_SIZE, BOIL_TIME | the recipe |
| BATCH_SIZE | the recipe, unless you give `--batch` |
| EFFICIENCY | the recipe, unless you give `--efficiency` and it's All Grain or Partial Mash |
| ALPHA, TIME, STEP_TEMP, STEP_TIME, INFUSE_AMOUNT | nothing, since an incomplete hop or mash step always rejects its recipe |

The gap brings no complaint, and is printed like any missing optional value, scaled or not. In a table
it's a dash, and a column that no row fills is left out. In a summary it has no line.

A value that's there but unreadable or impossible still rejects the recipe, and your own tables still
apply in full, even to a field that you've allowed to be missing.

## What's left out

Equipment, water profiles, miscellaneous ingredients, the fermentation schedule and carbonation aren't
checked or shown, and a printed recipe ends by naming those that it has. An EQUIPMENT, a WATER or a MISC
counts wherever it stands in the recipe, unless it's wholly blank.

Also left out, but not named, are a style's ranges, tasting notes, an ingredient's notes and minor details,
and the display fields that programs add, such as DECOCTION_AMT, though a table can require that they're
there. Nothing is estimated, such as bitterness.

## What's proved, and what's tested

An *item* is a grain, a hop, a yeast or a mash step. A gap is *excused* if `--allow-missing` covers it, as
the table of FIELDs above says, and none of your tables asks for it.

The proofs are about runs that don't crash, and they cover the middle of the job. Both ends are only tested:

- **Reading:** the file's encoding and XML, what counts as blank, the digits of a number, and the command
  line, including SIZE, PERCENT and FIELD. Also what each row of your tables means, and that your tables
  reach the check. Below, "your tables" means the rows that do.
- **Printing:** the wording of a complaint, and how a sheet is put together and laid out. That includes
  which tables, columns and summary lines it has, their headings, and all of its words, such as a hop's
  name and use. So where an option is proved to change no number, it's only tested that the text stays
  the same.

| Proved | Only tested |
|-|-|
| Every properly tagged item in a RECIPE is found, once and in order, with just its fields that aren't blank. Otherwise the recipe is rejected. | Noticing a misspelled item. That a well-placed item isn't called misplaced. Finding the MASH and the STYLE. Noticing equipment, water and miscellaneous ingredients, and naming them in the last line. |
| A recipe is rejected if an item's name, type, amount, alpha, use, time or step temperature stands loose in a list, such as MASH_STEPS. | Other loose fields, and unknown records in a list. |
| In an accepted recipe, every record has each field that the built-in requirements ask of its type, unless the gap is excused. Your tables apply in full, whatever you allow. | That the built-in requirements match "Required fields" above, beyond the next row. |
| Whatever you allow, each hop in an accepted recipe has a name, an alpha, an amount, a use and a time. Each mash step has a name, a type, a temperature and a time, and each infusion has its water. | |
| No row of a table is skipped: each gives a requirement, or the table is refused. | |
| A rejection lists every missing field that isn't excused, and each number that the recipe would be scaled from but can't be: a BATCH_SIZE of zero, or an EFFICIENCY that's outside 10 to 100 and isn't negative. An excused gap never causes a rejection. | That a recipe that's rejected for something else gets no complaint about an excused gap. That each problem is listed once, and counted rightly. |
| A recipe is accepted exactly when nothing is misplaced, every required field is there or excused, no value is refused, and it wouldn't be scaled from such a number. So scaling lets no rejected recipe through. | Which values are refused as unreadable or impossible. |
| No recipe is adjusted from an EFFICIENCY outside 10 to 100. | That a negative one gets a complaint. If it didn't, the check at run time below would stop the command. |
| Without `--allow-missing`, no gap is excused. A recipe that's accepted without it is accepted with it, with the same records and scaling. No recipe is scaled from a missing BATCH_SIZE or EFFICIENCY. | |
| There are as many sheets as accepted recipes. After a rejected recipe, or a record outside any recipe, the exit code isn't 0. | Which code it is, and that a valid file exits with 0. |
| A table of items has one row for each item of its kind, in order, with a dash for a missing value. A summary line appears only for a value that the file has, or to say how that was scaled. | |
| A printed quantity is the file's number, after any scaling, to within half of its last digit. Its unit suits the field and the system that you asked for, and uses the legal pound and gallon. What rounds to zero may be given as, say, `<0.01 oz`. | Which suitable unit is used, such as pounds or ounces. The count of places, ties, and when `<` is used. |
| "Scale factor" is within 0.5% of the exact factor, or else within half a millionth of it. One that rounds to zero may be `<0.000001`. | That it has six places just when it's below 0.1. |
| Before rounding, every weight and volume is the stored one times exactly the scale factor, and the grain factor where that applies. An adjusted efficiency is yours, and no other number changes. "Scaled from", "Scale factor" and "Adjusted from" give the right numbers. | |
| Before rounding, no number changes without `--batch` or `--efficiency`. No amount changes when a recipe is scaled to its own size and efficiency, and no item's amount is scaled to zero. | |

The tests also compare whole sheets and rejections with a separate model (src/model.tests), on made-up
recipes and tables.

Checked at run time: a number or a choice that's about to be printed can be read, and a size or an
efficiency that's scaled from is above zero. If a bug let a bad one through, the command would stop
rather than print a zero.
