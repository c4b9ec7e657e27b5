# Notes

## Open questions
- Should a variety's base temperature and needed warmth be one figure, as a frost's month and day
  are? For now they're two. If one grower changes the base and another the warmth, the later Save is
  stopped once and both changes are kept, though the warmth was meant for the old base.

## Rules that always hold
1. Every listed sowing day falls after the spring frost, and gathers the variety's warmth before the
   fall frost.
2. A variety with neither a sowing day nor a planting-out day is left out of that region's catalog,
   and every other one is in it.
3. Revised figures reach gardeners only when the editor releases the catalog again.
4. The editor releases just the catalog that they were looking at.
5. Nobody's save silently undoes someone else's.
6. Nobody sees or changes another person's garden.
7. No editor's note is replaced or dropped by someone who wasn't shown it.
8. No new edition has a whole freezing month between its frosts, whenever its figures were saved.
9. Data that an earlier build saved still opens, and gardeners see what they saw before.
10. Seedlings are never listed to go out on or before the spring frost, or too late to ripen before
    the fall frost, and every other day is listed.
11. Indoor warmth never counts toward a sowing outdoors.
12. No release or move removes a gardener's plan or changes its dates.
13. One Save of a note makes at most one edition, even if its reply is lost and it's sent again.
14. Once an admin is disabled or demoted, no invitation that's listed as theirs lets anyone in.
15. When two growers save one region, no temperature or frost is undone unseen, and each is one that
    somebody entered.
16. A release does to the note just what its screen said.
17. Each person does only what this table says.

| | Visitor | Gardener | Grower | Editor | Admin |
|-|-|-|-|-|-|
| Read released catalogs | yes | yes | yes | yes | yes |
| Keep a garden of their own | | yes | yes | yes | yes |
| See unreleased figures, and what's held back | | | yes | yes | yes |
| Add, revise and remove regions and varieties | | | yes | | yes |
| Release or withdraw a catalog, or change its note | | | | yes | yes |
| Invite people, give roles, load the sample | | | | | yes |

## Other rules
- Temperatures are in °C, to a tenth of a degree. Needed warmth is in whole degree-days.
- Each day is at its month's average. There's no wait for warm soil, so a region's windows for
  sowing and planting out all open on the same day, and there's no margin for a cool summer.
- Every region has two frosts. README.md says what to enter for a place that has none.
- The sowing or planting-out day and the picking day both count as days outdoors. Neither frost day
  does.
- A variety may have 1 to 12 whole weeks indoors, or none. Each of those days counts as a day at
  20 °C. A save is refused if that warmth alone reaches the need, since it would be ripe in its pot.
- A start day is 7 days before its planting-out day for each week. It may be before the spring frost
  or the new year.
- A variety that has planting-out days and no sowing day is marked "Start indoors only".
- A catalog's filter and count for today, and its countdown, go by sowing days and start days, and
  not by planting-out days. Its orders go by a variety's last day to sow or start, and its first day
  to pick, either way. A catalog that lists no start doesn't mention starting.
- A chart marks today, and may do so twice if it's over a year wide. It names every other month if
  there's no room for them all.
- A variety's page first offers today, if that's a day to sow or start, or else the first listed day.
- "Short by" allows for the warmth indoors, and is rounded up to a whole degree-day.
- Dates have no year, and February has 28 days. A leap day can only add warmth, and a screen treats
  it as March 1, so a countdown across it is a day short, and seedlings get a day more indoors.
- A fall frost that's earlier in the calendar than the spring frost is in the next year, as it is
  south of the equator.
- Any grower may revise any figure, and reading a catalog needs no account.
- Each month's temperature is a figure of its own, so two growers' changes to different months are
  both kept, though the later Save may be stopped once. If they give one month different figures, the
  later one is shown the other's, and "Keep mine" or "Use theirs" settles only that month.
- A frost's month and day are one date. If two growers change one frost to different dates, the later
  one is shown the other's whole date and chooses between the two, whichever fields each changed.
- If another grower has changed a frost since the form was opened, a reload or Back doesn't put back
  what was typed for that frost.
- Whoever joins by themselves is a gardener.
- Giving a role, disabling, enabling or withdrawing an invitation is refused if an admin has changed
  that person's account since the list was shown, even if they've changed it back.
- Until an invitation is accepted, a second one with the same name and role sends a new link. One
  with another name or role is refused.
- An invitation belongs to whoever last sent it, and People says so, as in "Invited by Bo". One that
  an earlier build saved has no sender until it's sent again, and says just "Invited".
- Disabling an admin, or giving them another role, withdraws each invitation of theirs that hasn't
  been accepted, whatever its role. Enabling or promoting them again brings none back.
- Inviting an address whose invitation was withdrawn is a new decision, and undoes nobody's save. It
  gets no warning.
- A region can't be given another's name, and nor can a variety within its crop. When names or crops
  are compared, capitals and characters that show nothing don't count, and any run of white space is
  one space. A name that has nothing left is refused as blank.
- Characters that show nothing are Unicode's default-ignorable ones and control characters. The
  blank braille pattern is white space. A name is saved as it was typed, and its spacing and hidden
  characters still affect where it's sorted.
- Twins that an earlier build saved can be revised under the names that they have, renamed or
  removed. A saved name that shows nothing is listed for the staff as "(no name)", and has to be
  replaced at its next save.
- A release doesn't look at names. So a twin or a blank name that an earlier build saved can be
  released again, and a region can be on show under a name that a renamed one is still on show under.
- To catch some swapped or mistyped frosts, a region is refused unless some of its warmest month is
  between them. It's also refused if a whole month between them averages below freezing, or is over
  5 °C colder than both of the frosts' months.
- A region whose frosts would be refused today can't be released, even by an admin. Its review screen
  says why, and that a grower has to mend it. An edition that's already on show stays until it's
  withdrawn or replaced.
- Only a region's latest edition is kept. An editor can withdraw it, and gardeners then see none.
- The review screen's box for the note starts with the latest edition's, even if that's been
  withdrawn. Whenever a release would replace or drop that note, the screen shows it and says so.
- If another editor releases meanwhile, an untouched box follows their note. A box that's been typed
  in or cleared keeps its contents while it's open, whatever editions come out.
- The next Release, or a note's next Save, is stopped once after another editor's edition, whatever
  else the page was doing when that came out. A press that was on its way, and is refused, is that stop.
- A catalog's own page offers an editor or an admin "Edit the note", or "Add a note", and prints
  neither. If any edition comes out while that box is open, its note is shown beside it.
- Saving a note there releases the next edition, under that editor's name and today's date. It has
  the figures of the edition on show, by rule 4, so growers' revisions go on waiting for a review.
- A note has up to 400 characters. On a catalog's page, one that's only white space counts as none,
  and any other is saved as it was typed. A Save that leaves the note as it is releases nothing.
- A note's Save is refused if the catalog has been withdrawn. Nor can a note be changed on an edition
  whose frosts would be refused today.
- A region can't be removed while its catalog is on show. A removed variety stays in each catalog
  until that's released again.
- The sample can only be loaded while there are no regions or varieties. It releases nothing. Its
  tomatoes have 6 weeks indoors, and its melons and watermelons have 4.
- A garden is in one region, and has up to 300 plans. A plan is a sowing, or an indoor start with a
  start day and a planting-out day. The edition on show has to list that day, or that pair, when it's
  added. The days may have passed, since a plan is for every year.
- A plan is only a repeat if its variety, kind and dates all match another's.
- A garden shows the next four days that have any starting, planting out, sowing or picking, with
  each day's date, all of its jobs and their crops.
- A plan that the edition on show doesn't list keeps its dates, and has a warning in place of its
  jobs and its row on the chart. That goes for a start too, since a job might send seedlings out into
  a frost. A start's warning gives the new start day for its planting-out day, or else the new window
  for planting out, or else says that none is listed.
- A region or a variety that's removed and added again counts as a new one. A gardener has to choose
  that region again, or plan that variety again, and their garden says so.
