# Notes

## Rules that must always hold
1. A recipe is never printed if one of its hops or mash steps lacks a field that its type requires.
2. When my recipe is rejected, I'm told each record and each field that's missing, unless it's excused.
3. My table of required fields only adds to BeerXML's, and none of its rows is silently ignored.
4. A value that's missing, blank or unreadable is never taken for zero, or scaled into a number.
5. A printed quantity is the stored one times its exact factors, if it has any, in my units, rounded
   only once, in its last digit. So scaling to a recipe's own size and efficiency changes no amount.
6. A complete recipe is accepted, unless rule 7 forbids the scaling that I ask for. Scaled or not, none of
   its grains, hops, yeasts or mash steps is dropped.
7. Scaling never lets a rejected recipe through. No recipe is ever scaled from a BATCH_SIZE that's missing
   or zero, or adjusted from an EFFICIENCY that's missing or outside 10 to 100.
8. Only `--allow-missing` excuses a gap, which then brings no complaint and isn't counted. It never
   excuses a hop or a mash step, a field that my table asks for, or a value that's unreadable or
   impossible. A recipe that's accepted without it is printed just the same with it.
9. A printed recipe that has equipment, water or a miscellaneous ingredient anywhere in it says so.

## Other rules

### Files
- A file is UTF-8, UTF-16 with a byte-order mark, or declared as ISO-8859-1, Latin1, Windows-1252 or
  Cp1252, ignoring case, hyphens and underscores. All four are read as Windows-1252. If it's valid UTF-8,
  it's read as that whatever it declares.
- The root is RECIPES or a lone RECIPE. A file with no recipe is rejected.
- Faults of XML that leave the records clear are let through, such as a control character, a repeated
  attribute or `--` in a comment.
- To protect memory, a DOCTYPE with its own declarations, nesting beyond 256 levels and a number with
  more than about 5,000 digits are refused. For the same reason, a table with a cell of over 200 bytes
  isn't lined up, and a complaint gives only the first 60 bytes of the tag around a misplaced record.

### Records
- Whatever is out of place rejects its recipe. Outside any recipe, it's reported and gives exit code 1.
  These are out of place:
  - A record that isn't where BeerXML puts it, such as a HOP outside HOPS, even if that HOP is empty.
  - Anything else that holds elements and stands directly in RECIPES or a list of items, such as HOPS.
    That's the only way for a MISC, a WATER or an EQUIPMENT to be out of place.
  - A known field, such as ADD_TO_SECONDARY, that stands directly in one of those lists and isn't blank.
  - An AMOUNT, ALPHA, STEP_TEMP, STEP_TIME or INFUSE_AMOUNT that stands directly in a RECIPE or a MASH
    and isn't blank.
- An unknown element rejects the recipe, as a misspelled item, if it holds three of an item's numbers,
  or one of an item's types (a USE of Boil, say) and another type or number. MISC is exempt. With less
  than that, as in `<STEPS><STEP>` with only a temperature and a time, it's ignored.
- A list of only words, as in `<HOPS>Saaz</HOPS>`, rejects the recipe. Bare text beside a list's elements
  or a record's fields is ignored, and so is `<HOPP>Saaz</HOPP>` in a list, as an unknown field.
- Though BeerXML 1.0 requires them, a recipe may lack a BREWER, a STYLE or a list of ingredients, as
  traded files often do. A mash may have no steps, even for All Grain.
- A MASH or a STYLE whose fields are all blank counts as absent.

### Fields
- BeerXML's fields and choices are those listed in src/schema.stet, which was written from memory.
  Any other choice, such as a USE of "Whirlpool", rejects the recipe.
- Tags, choices such as "Dry Hop", and a table's cells may be in any case.
- A known field rejects the recipe, even if it's optional, when its number is unreadable or impossible:
  negative, below absolute zero, or an acid, an oil or an attenuation over 100%. What VERSION says is
  ignored.
- A known field that's given twice, even an optional one, rejects the recipe unless the text is the same.
  Then it's read once, so two identical hops that have lost the `</HOP><HOP>` between them print as one.
- A number is always in BeerXML's unit, whatever an attribute says, so an EFFICIENCY of 0.75 is 0.75%.
  One that's possible but unlikely, such as a STEP_TEMP of 152, is printed with no warning.
- An infusion of 0 liters is complete, and is printed as 0.
- A name of only invisible characters, such as a zero-width space, counts as given.

### Sheets
- US units are pounds for fermentables, ounces for hops, gallons for the batch, quarts for mash water,
  and ounces or fluid ounces for yeast. Dry hops are timed in days in both systems.
- Yeast is a volume unless AMOUNT_IS_WEIGHT is TRUE, as BeerXML says.
- The Yeast table's last column, "Secondary", has ADD_TO_SECONDARY, as "After boil" has a fermentable's
  ADD_AFTER_BOIL. Each shows TRUE, FALSE or a dash, and is left out if no row has the field.
- A tie rounds away from zero. Apart from a temperature, a quantity that isn't zero but would round to
  it is printed as, say, `<0.01 oz`.
- The exact scale factor decides its places, so 0.0999999 is `0.100000`, and a tiny one is `<0.000001`.
- A direction mark is dropped from an item's name, and is printed as `�` in the title and the notes.
- A fermentation schedule or carbonation is named only for a field that's directly in the RECIPE.

### Options
- A table with a mistake stops the run before any recipe is checked. A misspelled field isn't a mistake
  that can be seen, so it's reported as missing from each record that its row applies to.
- Each `--allow-missing` takes one tag, with no spaces or commas, and to give the same one twice is
  harmless. A sheet doesn't say which gaps were excused.
- SIZE and PERCENT take a number as a file writes it, so `.5gal` and `2e1L` will do. The only space
  allowed is a single one before SIZE's unit. If either is repeated, only its last value is read.
- A recipe whose TYPE is missing or unknown gets no complaint that its EFFICIENCY is outside 10 to 100.
  Nor does a negative EFFICIENCY, which is reported only as impossible.
