# Notes

## Open questions
- **What is a hop's "declared type"?** BeerXML gives a hop a USE, a TYPE and a FORM, and requires the
  same fields whatever they say. So every hop needs those fields, and the user's table can ask for
  more by any of the three. A hop that declares no TYPE is under no rule for a TYPE.
- **Is an infusion of 0 liters complete?** It's accepted and printed as 0, since the file says so.
- **How strict should the other records be?** They need what BeerXML 1.0 requires of them, except that
  a recipe may lack a BREWER, a STYLE or a list of ingredients, as traded files often do.
- BeerXML's own text wasn't at hand, so its fields were written from memory, in src/schema.stet.

## Rules that must always hold
1. A recipe is never printed if one of its hops or mash steps lacks a field that its type requires.
2. When my recipe is rejected, I'm told each record and each field that's missing.
3. My table of required fields only adds to BeerXML's, and none of its rows is silently ignored.
4. A value that's missing, blank or unreadable is never taken for zero.
5. A printed quantity is the stored one, in my units, apart from rounding its last digit.
6. A complete recipe is accepted, and none of its grains, hops, yeasts or mash steps is dropped.
