# Reviews

## 2027-01-06, of 1626e9b (after `--allow-missing`)

One small bug. None was found in `--allow-missing`, scaling or the units.

### What I tried
- 4,000 made-up recipes, with gaps, allowances, tables, both scaling options and both systems of units,
  against a separate model in exact fractions. The verdicts, the complaints, their count and the items'
  amounts all agreed. The 1,006 that were also accepted without `--allow-missing` printed the same.
- Each FIELD, and wrong ones. Blank, doubled and unreadable values in an allowed field. Rounding edges,
  numbers of thousands of digits, control characters, XML inside the notes, Latin-1, UTF-16 and odd CSV.
- A file cut short, doubled, nested in another or reached by a link, and the program's own output.
- 20,000 recipes, 3 MB of notes, 200,000 fields and a table of 300 rows. Each took under 2 seconds.

### Bug: a MISC outside MISCS is dropped without a word
    sed 's|<HOPS>|<MISC><NAME>Irish moss</NAME><VERSION>1</VERSION><TYPE>Fining</TYPE><USE>Boil</USE><TIME>15</TIME><AMOUNT>0.01</AMOUNT></MISC>&|' examples/pale-ale.xml | tmp/main -

- **Right answer:** either the recipe is rejected ("A record that's out of place … rejects its recipe",
  NOTES.md), or its last line names "miscellaneous ingredients" ("a printed recipe ends by naming those
  that it has", README.md).
- **What it did:** it exited with 0, and printed just what it prints for the plain sample, ending
  "not checked or shown: equipment." So the brewer isn't told that the recipe has another ingredient.
  The same goes for a MISC in a misnamed list, such as `<MISCELLANEOUS>`, and a WATER outside WATERS.

### For the owner to decide
Each of these follows README.md or NOTES.md, but could hurt a brewer. I saw each on a copy of the sample.

1. **Should `--allow-missing` excuse a hop or a mash step?** This is NOTES.md's open question. The ticket
   says any record, and SPEC.md says never. Today a hop without an AMOUNT is rejected even when AMOUNT is
   allowed, and TIME, ALPHA and a step's three numbers are taken as FIELD but excuse nothing.
2. **Should an unlikely EFFICIENCY be scaled from?** With `--efficiency 65`, a file's 720 (for 72.0) turns
   4.082 kg of malt into 45.220 kg, and its 0.72 turns that into 0.045 kg. Both exit with 0, and only
   "Adjusted from" shows why. The option itself refuses both numbers.
3. **Should a sheet say which gaps were excused?** Allowing AMOUNT for a packet of yeast also excuses the
   grain. If no grain has an amount, the column is left out, with no warning. A misspelled
   `<AMMOUNT>4.08</AMMOUNT>` is a dash, though the file has the number.
4. **Should a misspelled item with few fields be ignored?** A mash written as `<STEPS><STEP>`, with a name,
   a temperature and a time, is printed with no steps, and exits with 0. `<HOPP>Saaz</HOPP>`, or bare
   words beside the other hops, vanish too. So does one of two identical hops without `</HOP><HOP>` between.
5. **Should a program's own additions reject a complete recipe?** A `<FERMENTATION><STEP>` with STEP_TEMP,
   STEP_TIME and RAMP_TIME is rejected as a misspelled mash step. So is a hop whose USE is "Whirlpool", as
   an unknown choice. No option lets either through.
6. **Should a dry yeast without AMOUNT_IS_WEIGHT be a volume?** An 11.5 g packet is printed as 11.5 mL.
7. **Should a hop with no TYPE escape a table's rule for a TYPE?** `HOP,Bittering,BETA` passes the sample,
   whose hops have neither a TYPE nor a BETA.

## 2027-01-06, of e3b7007 (a second look at the same code)

No new bug. The MISC bug above is still there, and has one more form: with the sample's EQUIPMENT wrapped
in `<EQUIPMENTS>`, the sheet loses its last line, and exits with 0.

### What I tried
I looked where the review above didn't, and didn't check README.md's account of the proofs again.
- 8,000 copies of the sample with comments, CDATA, references, attributes or loose markup put in. None
  crashed. Each of the 1,732 that Python's XML parser accepts got the same answer as its plain spelling.
- 12,000 copies with elements moved, renamed, doubled, wrapped, unwrapped, blanked or removed, some with
  scaling or allowances. None crashed, and none of the 1,568 that were accepted lost an item from its sheet.
- 1,000 made-up notes, in which wrapping kept every word in order. Unicode's spaces and invisible
  characters in names and notes. Exponents that overflow 64 bits, `-0`, and near misses of SIZE and PERCENT.
- A complaint's line number with LF, CRLF, CR and UTF-16. A complaint about a hop with a name of 2 MB.
- A table or a recipe from a pipe, a file name that isn't UTF-8, closed standard input or output, and a
  full standard error. A reader that waited 12 seconds still got all of 120,001 complaints.
- 500,000 elements at a depth of 250, a million combining marks or lines of notes, and 300,000 attributes:
  under a second each. A file of 99 MB with 40,001 recipes, scaled, took 3.5 seconds and 870 MB.

### For the owner to decide
These add to the seven above. None breaks a stated rule, and I saw each on a copy of the sample.

8. **Should a number that's plainly in the wrong unit be printed without a warning?** A STEP_TEMP of 152,
   meant as °F, is printed as a mash at 152.0 °C. A dry hop's TIME of 4, meant as days, is `<0.01 d`.
   `<AMOUNT unit="oz">1.25</AMOUNT>` is 1250.0 g of hops, since attributes are ignored. All exit with 0.
9. **Should a small scale factor have more digits?** README.md offers it for scaling spices and finings by
   hand. From a brewery's BATCH_SIZE of 1174, `--batch 4L` prints 0.003 for 0.003407, which is 12% short.
   The amounts on the sheet use the exact factor.
10. **Should a sheet show, or name, the details that a brewer acts on?** A decoction's DECOCTION_AMT, an
    infusion's INFUSE_TEMP, a yeast's ADD_TO_SECONDARY and a mash's NOTES and PH are left out, and the last
    line doesn't name them. So a decoction doesn't say how much to boil, though examples/club-rules.csv
    requires that field, and a yeast for the secondary looks like one to pitch at the start.
11. **Should a bad optional value reject a complete recipe?** An OG of `1.052 SG` does, and so does an HSI
    of -1, which is never printed. So does an ATTENUATION of 102, though apparent attenuation can pass 100%
    in a very dry beer. No option lets these through.
12. **Should a table's rule for a STYLE pass a recipe that has none?** `STYLE,*,NAME` accepts a recipe with
    no STYLE, or with `<STYLE><NAME/></STYLE>`. It takes `RECIPE,*,STYLE` to reject that, which README.md
    doesn't say.
13. **Should other spellings of Latin-1 be read?** A file with an é in it is refused as not being text if
    it declares `latin-1`, `ISO_8859-1` or `Cp1252`.
14. **Should a direction mark be printed as `�`?** U+200E and U+200F are ordinary in Hebrew and Arabic text.
    They're dropped from a hop's name, but in the title and the notes each becomes `�`.
