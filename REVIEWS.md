# Reviews

## 2027-01-06, of 1626e9b (after `--allow-missing`)

One small bug. None was found in `--allow-missing`, scaling or the units.

### What I tried
- 4,000 made-up recipes, with gaps, allowances, tables, both scaling options and both systems of units,
  against a separate model in exact fractions. The verdicts, the complaints, their count and the items'
  amounts all agreed. The 1,006 that were also accepted without `--allow-missing` printed the same.
- Each FIELD, and wrong ones. Blank, doubled and unreadable values in an allowed field. Rounding edges,
  numbers of thousands of digits, control characters, XML inside the notes, Latin-1, UTF-16 and odd CSV.
- A file cut short, doubled, nested in another or reached by a link, and the program's own output.
- 20,000 recipes, 3 MB of notes, 200,000 fields and a table of 300 rows. Each took under 2 seconds.

### Bug: a MISC outside MISCS is dropped without a word
    sed 's|<HOPS>|<MISC><NAME>Irish moss</NAME><VERSION>1</VERSION><TYPE>Fining</TYPE><USE>Boil</USE><TIME>15</TIME><AMOUNT>0.01</AMOUNT></MISC>&|' examples/pale-ale.xml | tmp/main -

- **Right answer:** either the recipe is rejected ("A record that's out of place … rejects its recipe",
  NOTES.md), or its last line names "miscellaneous ingredients" ("a printed recipe ends by naming those
  that it has", README.md).
- **What it did:** it exited with 0, and printed just what it prints for the plain sample, ending
  "not checked or shown: equipment." So the brewer isn't told that the recipe has another ingredient.
  The same goes for a MISC in a misnamed list, such as `<MISCELLANEOUS>`, and a WATER outside WATERS.

### For the owner to decide
Each of these follows README.md or NOTES.md, but could hurt a brewer. I saw each on a copy of the sample.

1. **Should `--allow-missing` excuse a hop or a mash step?** This is NOTES.md's open question. The ticket
   says any record, and SPEC.md says never. Today a hop without an AMOUNT is rejected even when AMOUNT is
   allowed, and TIME, ALPHA and a step's three numbers are taken as FIELD but excuse nothing.
2. **Should an unlikely EFFICIENCY be scaled from?** With `--efficiency 65`, a file's 720 (for 72.0) turns
   4.082 kg of malt into 45.220 kg, and its 0.72 turns that into 0.045 kg. Both exit with 0, and only
   "Adjusted from" shows why. The option itself refuses both numbers.
3. **Should a sheet say which gaps were excused?** Allowing AMOUNT for a packet of yeast also excuses the
   grain. If no grain has an amount, the column is left out, with no warning. A misspelled
   `<AMMOUNT>4.08</AMMOUNT>` is a dash, though the file has the number.
4. **Should a misspelled item with few fields be ignored?** A mash written as `<STEPS><STEP>`, with a name,
   a temperature and a time, is printed with no steps, and exits with 0. `<HOPP>Saaz</HOPP>`, or bare
   words beside the other hops, vanish too. So does one of two identical hops without `</HOP><HOP>` between.
5. **Should a program's own additions reject a complete recipe?** A `<FERMENTATION><STEP>` with STEP_TEMP,
   STEP_TIME and RAMP_TIME is rejected as a misspelled mash step. So is a hop whose USE is "Whirlpool", as
   an unknown choice. No option lets either through.
6. **Should a dry yeast without AMOUNT_IS_WEIGHT be a volume?** An 11.5 g packet is printed as 11.5 mL.
7. **Should a hop with no TYPE escape a table's rule for a TYPE?** `HOP,Bittering,BETA` passes the sample,
   whose hops have neither a TYPE nor a BETA.
