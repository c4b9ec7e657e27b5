# Notes

## Open questions
- **How warm is a given day?** The brief gives only monthly temperatures. Each day is taken to be at
  its month's average, so that a grower can check any date by hand.
- **Should a sowing day wait for warm soil?** The brief only asks that it follow the spring frost, so
  a region's windows all open on the same day. A day that's too cold just adds no warmth.
- **Should there be a margin for a cool summer?** There's none. Growers who want one can enter an
  earlier fall frost.
- **Who may revise which figures?** Any grower may revise any region or variety.
- **Do gardeners have to sign in?** Not to read a catalog. They do to keep a garden.
- **What about a region that has no frost?** It can't be entered as it is. A grower has to invent a
  fall frost and a spring frost a day apart, in its coolest month, and no sowing may cross them.
- **Should the editor's note carry over to the next edition?** It doesn't. The form starts blank and
  doesn't show the last note, so a release drops that without a warning.
- **Should names that only look alike count as the same?** They don't, so "Early Gold" can be added
  again with two spaces, or with an invisible character. A name can even be just such a character.
- **Should a withdrawn invitation be remembered?** It isn't, so an admin who doesn't know of the
  withdrawal can invite that address again without a warning. That's a gap in rule 5.

## Rules that always hold
1. Every listed sowing day falls after the spring frost, and gathers the variety's warmth before the
   fall frost.
2. A variety with no such day is left out of that region's catalog, and every other one is in it.
3. Revised figures reach gardeners only when the editor releases the catalog again.
4. The editor releases just the catalog that they were looking at.
5. Nobody's save silently undoes someone else's.
6. Nobody sees or changes another person's garden.
7. Each person does only what this table says.

| | Visitor | Gardener | Grower | Editor | Admin |
|-|-|-|-|-|-|
| Read released catalogs | yes | yes | yes | yes | yes |
| Keep a garden of their own | | yes | yes | yes | yes |
| See unreleased figures, and what's held back | | | yes | yes | yes |
| Add, revise and remove regions and varieties | | | yes | | yes |
| Release or withdraw a catalog | | | | yes | yes |
| Invite people, give roles, load the sample | | | | | yes |

## Other rules
- Temperatures are in °C, to a tenth of a degree. Needed warmth is in whole degree-days.
- The sowing day and the picking day both count toward warmth. Neither frost day does.
- Dates have no year, and February has 28 days. A leap day can only add warmth, and a screen treats
  it as March 1, so a countdown across it is a day short.
- A fall frost that's earlier in the calendar than the spring frost is in the next year, as it is
  south of the equator.
- Whoever joins by themselves is a gardener.
- Giving a role, disabling, enabling or withdrawing an invitation is refused if an admin has changed
  that person's account since the list was shown, even if they've changed it back.
- Until an invitation is accepted, a second one with the same name and role sends a new link. One
  with another name or role is refused.
- No two regions share a name, and nor do two varieties of one crop. Capitals don't count.
- To catch swapped or mistyped frosts, a region is refused unless some of its warmest month is
  between them. It's also refused if a whole month between them averages below freezing, or is over
  5 °C colder than both of the frosts' months. That's checked when it's saved, and not at a release.
- Only a region's latest edition is kept. An editor can withdraw it, and gardeners then see none.
- A region can't be removed while its catalog is on show. A removed variety stays in each catalog
  until that's released again.
- The sample can only be loaded while there are no regions or varieties. It releases nothing.
- A garden is in one region, and has up to 300 sowings. Each has to be on a listed day when it's
  added. That day may have passed, since a plan is for every year.
- A garden shows the next four days that have any sowing or picking, with all of each day's jobs.
- A new edition or a change of region never removes a sowing. The garden warns of any that no longer
  fits.
- A region or a variety that's removed and added again counts as a new one. A gardener has to choose
  that region again, or plan that variety again, and their garden says so.
