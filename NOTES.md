# Notes

## Open questions
- **Should a release look at names?** It doesn't, so a twin or a blank name that an earlier build
  saved can be released again. And a renamed region stays on show under its old name until its next
  release, so another that takes that name can be on show beside it.

## Rules that always hold
1. Every listed sowing day falls after the spring frost, and gathers the variety's warmth before the
   fall frost.
2. A variety with no such day is left out of that region's catalog, and every other one is in it.
3. Revised figures reach gardeners only when the editor releases the catalog again.
4. The editor releases just the catalog that they were looking at.
5. Nobody's save silently undoes someone else's.
6. Nobody sees or changes another person's garden.
7. No editor's note is replaced or dropped by someone who wasn't shown it.
8. No new edition has a season that runs through a freezing month, whenever its figures were saved.
9. Data that an earlier build saved still opens, and gardeners see what they saw before.
10. Each person does only what this table says.

| | Visitor | Gardener | Grower | Editor | Admin |
|-|-|-|-|-|-|
| Read released catalogs | yes | yes | yes | yes | yes |
| Keep a garden of their own | | yes | yes | yes | yes |
| See unreleased figures, and what's held back | | | yes | yes | yes |
| Add, revise and remove regions and varieties | | | yes | | yes |
| Release or withdraw a catalog | | | | yes | yes |
| Invite people, give roles, load the sample | | | | | yes |

## Other rules
- Temperatures are in °C, to a tenth of a degree. Needed warmth is in whole degree-days.
- Each day is at its month's average. There's no wait for warm soil, so a region's windows all open
  on the same day, and there's no margin for a cool summer.
- Every region has two frosts. README.md says what to enter for a place that has none.
- The sowing day and the picking day both count toward warmth. Neither frost day does.
- Dates have no year, and February has 28 days. A leap day can only add warmth, and a screen treats
  it as March 1, so a countdown across it is a day short.
- A fall frost that's earlier in the calendar than the spring frost is in the next year, as it is
  south of the equator.
- Any grower may revise any figure, and reading a catalog needs no account.
- Whoever joins by themselves is a gardener.
- Giving a role, disabling, enabling or withdrawing an invitation is refused if an admin has changed
  that person's account since the list was shown, even if they've changed it back.
- Until an invitation is accepted, a second one with the same name and role sends a new link. One
  with another name or role is refused.
- Inviting an address whose invitation was withdrawn is a new decision, and undoes nobody's save. It
  gets no warning.
- A region can't be given another's name, and nor can a variety within its crop. When names or crops
  are compared, capitals and characters that show nothing don't count, and any run of white space is
  one space. A name that has nothing left is refused as blank.
- Characters that show nothing are Unicode's default-ignorable ones and control characters. The
  blank braille pattern is white space. A name is saved as it was typed, and its spacing and hidden
  characters still affect where it's sorted.
- Twins that an earlier build saved can be revised under the names that they have, renamed or
  removed. A saved name that shows nothing is listed for the staff as "(no name)", and has to be
  replaced at its next save.
- To catch swapped or mistyped frosts, a region is refused unless some of its warmest month is
  between them. It's also refused if a whole month between them averages below freezing, or is over
  5 °C colder than both of the frosts' months.
- A region whose frosts would be refused today can't be released, even by an admin. Its review screen
  says why, and that a grower has to mend it. An edition that's already on show stays until it's
  withdrawn or replaced.
- Only a region's latest edition is kept. An editor can withdraw it, and gardeners then see none.
- The box for the editor's note starts with the latest edition's, even if that's been withdrawn.
  Whenever a release would replace or drop that note, the screen shows it and says so.
- If another editor releases meanwhile, an untouched box follows their note, and a box that's been
  typed in or cleared stays as it is. The next press of Release is stopped once.
- A region can't be removed while its catalog is on show. A removed variety stays in each catalog
  until that's released again.
- The sample can only be loaded while there are no regions or varieties. It releases nothing.
- A garden is in one region, and has up to 300 sowings. Each has to be on a listed day when it's
  added. That day may have passed, since a plan is for every year.
- A garden shows the next four days that have any sowing or picking, with all of each day's jobs.
- A new edition or a change of region never removes a sowing. The garden warns of any that no longer
  fits.
- A region or a variety that's removed and added again counts as a new one. A gardener has to choose
  that region again, or plan that variety again, and their garden says so.
