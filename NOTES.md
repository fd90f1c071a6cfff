# Notes

## Rules that must always hold
1. A recipe is never printed if one of its hops or mash steps lacks a field that its type requires.
2. When my recipe is rejected, I'm told each record and each field that's missing, apart from the gaps
   that `--allow-missing` excuses, which bring no complaint and aren't counted.
3. My table of required fields only adds to BeerXML's, and none of its rows is silently ignored,
   even for a field that I've allowed to be missing.
4. A value that's missing, blank or unreadable is never taken for zero.
5. A printed quantity is the stored one times its exact factors, if it has any, in my units, rounded
   only once, in its last digit. So scaling to a recipe's own size and efficiency changes no amount.
6. A complete recipe is accepted, unless I ask to scale it from a BATCH_SIZE of zero or an EFFICIENCY
   outside 10 to 100, and none of its grains, hops, yeasts or mash steps is dropped.
7. Scaling never lets a rejected recipe through, drops an item, or turns a missing value into a number.
8. Without `--batch` or `--efficiency`, scaling has no effect on any answer.
9. A recipe that's accepted without `--allow-missing` is printed just the same with it.
10. Without `--allow-missing`, no gap is excused, and the option has no effect on any answer.
11. `--allow-missing` never excuses a hop or a mash step, a value that's unreadable or impossible, or the
    lack of a BATCH_SIZE or an EFFICIENCY that the recipe would be scaled from.
12. No recipe is ever adjusted from an EFFICIENCY outside 10 to 100.
13. A printed recipe that has equipment, water or a miscellaneous ingredient anywhere in it says so.

## Other rules
- Each recipe in a file is judged by itself, so the valid ones are printed even if another is rejected.
- The root is RECIPES or a lone RECIPE. A file with no recipe is rejected.
- BeerXML's fields and choices are those listed in src/schema.stet, which was written from memory.
- A record needs what BeerXML 1.0 requires of it, except that a recipe may lack a BREWER, a STYLE or a
  list of ingredients, as traded files often do.
- Every hop needs the same fields, and my table can ask for more by its USE, TYPE or FORM. A hop that
  declares no TYPE is under no rule for a TYPE.
- An infusion of 0 liters is complete, and is printed as 0.
- A name of only invisible characters, such as a zero-width space, counts as given.
- A field that's given twice with the same text is read once. So two identical hops that have lost the
  `</HOP><HOP>` between them are printed as one.
- Tags, choices such as "Dry Hop", and a table's cells may be in any case.
- A choice that BeerXML 1.0 doesn't list, such as a USE of "Whirlpool", rejects the recipe.
- A known field rejects the recipe, even if it's optional, when it's given twice with different values,
  or its number is unreadable or impossible: negative, below absolute zero, or an acid, an oil or an
  attenuation over 100%. What VERSION says is ignored.
- An unknown element rejects the recipe, as a misspelled item, if it holds three of an item's numbers,
  or one of an item's types (a USE of Boil, say) and another type or number. MISC is exempt. With less
  than that, as in `<STEPS><STEP>` with only a temperature and a time, it's ignored.
- A record that's out of place, such as a HOP outside HOPS, rejects its recipe, and so does an unknown
  record inside a list, or a known field, such as ADD_TO_SECONDARY, that stands directly in one and
  isn't blank.
- So does an AMOUNT, ALPHA, STEP_TEMP, STEP_TIME or INFUSE_AMOUNT directly in a RECIPE or a MASH.
- A MISC, a WATER or an EQUIPMENT is out of place only if it holds elements and stands directly in a list
  of items, such as HOPS.
- A record outside any recipe, even an empty HOP, is reported and gives exit code 1. So does a known
  field there, unless it's blank.
- A list of only words, as in `<HOPS>Saaz</HOPS>`, rejects the recipe. Bare text beside a list's elements
  or a record's fields is ignored, and so is `<HOPP>Saaz</HOPP>` in a list, as an unknown field.
- A fermentation schedule or carbonation is named only for a field that's directly in the RECIPE.
- A MASH or a STYLE whose fields are all blank counts as absent. A mash may have no steps, even for
  All Grain.
- Yeast is a volume unless AMOUNT_IS_WEIGHT is TRUE, as BeerXML says.
- The Yeast table's last column, "Secondary", has ADD_TO_SECONDARY, as "After boil" has a fermentable's
  ADD_AFTER_BOIL. Each shows TRUE, FALSE or a dash, and is left out if no row has the field.
- US units are pounds for fermentables, ounces for hops, gallons for the batch, quarts for mash water,
  and ounces or fluid ounces for yeast. Dry hops are timed in days in both systems.
- A tie rounds away from zero. Apart from a temperature, a quantity that isn't zero but would round to
  it is printed as, say, `<0.01 oz`.
- The exact scale factor decides its places, so 0.0999999 is `0.100000`, and a tiny one is `<0.000001`.
- SIZE and PERCENT take a number as a file writes it, so `.5gal` and `2e1L` will do. The only space
  allowed is a single one before SIZE's unit. If either is repeated, only its last value is read.
- Each `--allow-missing` takes one tag, with no spaces or commas. To give the same one twice is harmless.
- A sheet doesn't say which gaps were excused.
- A number is always in BeerXML's unit, whatever an attribute says. One that's possible but unlikely, such
  as a STEP_TEMP of 152, is printed with no warning.
- A direction mark is dropped from an item's name, and is printed as `�` in the title and the notes.
- A table's rule for a STYLE passes a recipe that has none. `RECIPE,*,STYLE` asks for one.
- A recipe whose TYPE is missing or unknown gets no complaint that its EFFICIENCY is outside 10 to 100.
  Nor does a negative EFFICIENCY, which is reported only as impossible.
- A file's EFFICIENCY is always a percentage, so one of 0.75 is 0.75%, and is printed as such if the
  recipe isn't being adjusted.
- A table with a mistake stops the run before any recipe is checked. A misspelled field isn't a mistake
  that can be seen, so it's reported as missing from each record that its row applies to.
- A file is UTF-8, UTF-16 with a byte-order mark, or declared as ISO-8859-1, Latin1, Windows-1252 or
  Cp1252, ignoring case, hyphens and underscores. All four are read as Windows-1252. If it's valid UTF-8,
  it's read as that whatever it declares.
- Faults of XML that leave the records clear are let through, such as a control character, a repeated
  attribute or `--` in a comment.
- To protect memory, a DOCTYPE with its own declarations, nesting beyond 256 levels and a number with
  more than about 5,000 digits are refused. For the same reason, a table with a cell of over 200 bytes
  isn't lined up, and a complaint gives only the first 60 bytes of the tag around a misplaced record.
