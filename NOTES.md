# Notes

## Rules that always hold
1. A catalog lists a day for sowing or planting out just when it falls after the spring frost, and
   the variety gathers its warmth before the fall frost. Indoor warmth never counts toward a sowing.
2. A variety with no such day is left out of that region's catalog, and every other one is in it.
3. Revised figures reach gardeners only when an editor releases the catalog again, and an editor
   releases just the catalog that they were looking at.
4. No new edition has a whole freezing month between its frosts, whenever its figures were saved.
5. A release does to the note just what its screen said, so no note is replaced or dropped by
   someone who wasn't shown it.
6. One Save of a note makes at most one edition, even if its reply is lost and it's sent again.
7. Nobody's save silently undoes someone else's. When two growers save one region, each temperature
   and each frost is one that somebody entered.
8. Nobody sees or changes another person's garden.
9. No release, withdrawal or move removes a gardener's plan or changes its dates.
10. Once an admin is disabled or demoted, no invitation that's listed as theirs lets anyone in.
11. Data that an earlier build saved still opens, and gardeners see what they saw before.
12. Each person does only what this table says.

| | Visitor | Gardener | Grower | Editor | Admin |
|-|-|-|-|-|-|
| Read released catalogs | yes | yes | yes | yes | yes |
| Keep a garden of their own | | yes | yes | yes | yes |
| See unreleased figures, and what's held back | | | yes | yes | yes |
| Add, revise and remove any region or variety | | | yes | | yes |
| Release or withdraw a catalog, or change its note | | | | yes | yes |
| Invite people, give roles, load the sample | | | | | yes |

## Other rules

### Warmth and dates
- Temperatures are in °C, to a tenth of a degree. Needed warmth is in whole degree-days.
- The sowing or planting-out day and the picking day both count as days outdoors. Neither frost day
  does.
- A start day may be before the spring frost or the new year.
- "Short by" allows for the warmth indoors, and is rounded up to a whole degree-day.
- Dates have no year, and February has 28 days. A leap day can only add warmth, and a screen treats
  it as March 1, so a countdown across it is a day short, and seedlings get a day more indoors.
- A fall frost that's earlier in the calendar than the spring frost is in the next year, as it is
  south of the equator.

### Growers' figures
- To catch some swapped or mistyped frosts, a region is refused unless some of its warmest month is
  between them. It's also refused if a whole month between them averages below freezing, or is over
  5 °C colder than both of the frosts' months.
- Each month's temperature is one figure, and so is each frost's whole date. Two growers' changes to
  different figures are both kept, though the later Save may be stopped once. If they've changed the
  same one, the later grower is shown the other's, and "Keep mine" or "Use theirs" settles only that.
- If another grower has changed a frost since the form was opened, a reload or Back doesn't put back
  what was typed for that frost.
- When names or crops are compared, any run of white space or blank braille patterns is one space,
  and the characters that show nothing are Unicode's default-ignorable ones and control characters.
  A name with nothing left is refused as blank. Any other is saved and sorted with its spacing and
  hidden characters as they were typed.
- Twins that an earlier build saved may keep their names while they're revised. A saved name that
  shows nothing is listed for the staff as "(no name)", and has to be replaced at its next save.
  Both can be released, renamed or removed.
- A removed variety stays in each catalog until that's released again.
- The sample's tomatoes have 6 weeks indoors, and its melons and watermelons have 4.

### Editions and their notes
- Only a region's latest edition is kept. Once it's withdrawn, gardeners see none.
- Frosts that would be refused today can't be released, even by an admin or with just a new note.
  The review screen says why, and that a grower has to mend them. An edition that's already on show
  stays until it's withdrawn or replaced.
- A note has up to 400 characters. On a catalog's page, one that's only white space counts as none,
  and any other is saved as it was typed.
- A catalog's own page offers an editor or an admin "Edit the note", or "Add a note", and prints
  neither.
- Both of the note's boxes follow the latest edition's note until they're typed in or cleared, and
  then keep their contents while they're open. The review screen shows that note whenever a release
  would replace or drop it, even if it's been withdrawn. A catalog's page shows the note of any
  edition that has come out since its box was opened.
- The next Release, or a note's next Save, is stopped once after another editor's edition, whatever
  else the page was doing when that came out. A press that was on its way, and is refused, is that stop.

### Catalogs
- A variety that has planting-out days and no sowing day is marked "Start indoors only".
- A catalog's filter and count for today, and its countdown, go by sowing days and start days, and
  not by planting-out days. Its orders go by a variety's last day to sow or start, and its first day
  to pick, either way. A catalog that lists no start doesn't mention starting.
- A chart marks today, and may do so twice if it's over a year wide. It names every other month if
  there's no room for them all.
- A variety's page first offers today, if that's a day to sow or start, or else the first listed day.

### Gardens
- A garden is in one region. A plan's days may have passed, since it's for every year.
- A garden shows the next four days that have any starting, planting out, sowing or picking, with
  each day's date, all of its jobs and their crops.
- A plan that the edition on show doesn't list has a warning in place of its jobs and its row on the
  chart. That goes for a start too, since a job might send seedlings out into a frost. A start's
  warning gives the new start day for its planting-out day, or else the new window for planting out,
  or else says that none is listed.
- A region or a variety that's removed and added again counts as a new one. A gardener has to choose
  that region again, or plan that variety again, and their garden says so.

### Invitations
- An invitation belongs to whoever last sent it, and People says so, as in "Invited by Bo". Until
  it's accepted or withdrawn, it can be sent again, with a new link, but only with the same name and
  role. Disabling or demoting its sender withdraws it, whatever its role, and enabling or promoting
  them again doesn't bring it back.
