# Reviews

## 2027-01-09, at 13ed983
Three small bugs, all on the page. I found no wrong date, no lost saved data and no leak.

**Tried**
- On the built server: 8,050 random pairs of a region and a variety against a separate calculation,
  16 Saves of a note at once, a stranger's calls, odd names, a kill and restart, and a journal cut
  short, on which it refuses to start.
- The note's two boxes: lost replies, outages, a restart, an ended session, double presses, links and
  Back, reloads, withdrawals, odd text, a phone and paper.
- Numbers typed in English and German, a garden through a move south and a withdrawal, and random
  clicks. In Chromium, screens with 600 varieties or 300 plans each loaded in under 3 seconds.

### Bugs
Each was seen in Chromium. The first two begin with the sample loaded, and Lake Plain released as
edition 1 with the note "Orders close on March 1."

1. **The review screen says that a release will drop a note, and then releases that note.**
   - Input: an editor opens Lake Plain's review and clears the box. On the catalog's page, a second
     editor takes the note away (edition 2), and then adds "Sold out of melons." (edition 3). The
     first presses "Release edition 4", is stopped once, and presses it again.
   - Right: the box stays empty, and edition 4 has no note. NOTES.md says that "a box that's been
     typed in or cleared stays as it is", and the screen should say what the release will do.
   - Seen: the box fills with "Sold out of melons.", above "Releasing will drop the note of edition
     3". Edition 4 goes out with that note. Typed words are lost in the same way, with no notice, if
     the second editor saves the same words and then others. The box on the catalog's page gets both
     cases right.
2. **A Save can replace another editor's new note without being stopped.**
   - Input: an editor opens the box on the catalog's page, types "Orders close on March 15.", and
     presses "Make this my region" on a slow connection (`:late_request(5s)`). While that's on its
     way, a second editor saves "Sold out of melons." Twenty seconds later, the first presses Save.
   - Right: nothing is released, and it's still edition 2. The ticket and NOTES.md both say that the
     next Save is stopped once.
   - Seen: that first press makes edition 3, and replaces their note, which was shown beside the box.
     If their save comes before the press of "Make this my region", the Save is stopped.
3. **A chart that's over a year wide misses the second place where today comes.**
   - Input: a place with no frost, entered as README.md says, with a fall frost of January 4, a spring
     frost of January 5 and months of 22 to 25 °C. Release it with a variety that has 12 weeks indoors,
     and open its catalog on January 9. The chart runs from October to the end of its second January.
   - Right: today is marked in both Januaries. NOTES.md says that "a chart shows today wherever its
     date comes, which may be twice".
   - Seen: only the first is marked. With frosts of March 1 and 2, there are two marks on March 1, and
     one on March 2 and 3.

### For the owner to decide
The first four are gaps that README.md or NOTES.md allows.
- **A mistyped frost can list sowings in a freezing month.** Change Lake Plain's spring frost from
  May 9 to February 9. It's saved and released with no warning, and lists beans to sow and tomatoes to
  plant out from February 10, in a month that averages -4 °C. Only whole months between the frosts
  have to be above freezing.
- **Swapped frosts get through in a flat year.** With months of 12 to 15 °C, warmest in September and
  October, a spring frost of October 20 and a fall frost of March 20 are accepted. Tomatoes are then
  listed to go out on October 21.
- **Two catalogs can be on show under one name.** Rename Lake Plain without releasing it, and then add
  and release a new "Lake Plain". The editor gets no warning, and gardeners see two, with different
  frosts.
- **So can two whose names only look the same.** "Lake Plain" with a Cyrillic "а" is accepted and
  released beside the real one.
- **Cancel does nothing while a Save is waiting.** Press Save with no connection, and then Cancel. The
  box stays open, under "Waiting for the server", and the note is released if the connection comes
  back while the page is still trying.

## 2027-01-09, at 28791c0
A second look at the same code, in the places that the review above left. One bug, which loses a
grower's saved figure. I found no wrong date and no leak. The three bugs above are still open.

**Tried**
- The growers' forms: two growers at once, a removal or a change of role while one is typing, reloads,
  Back, leaving during a slow Save, odd numbers and the crop's suggestions. Also a change that arrives
  while Remove or Withdraw is asking.
- Accounts: an invitation that meets a join, a reset, a new role or a Disable, lost replies, and two
  people on one device.
- The released server: ADMIN_EMAIL set to each kind of account, HOSTS and the proxy's setting, a data
  folder that's missing, linked or in use, and a mail relay that's down, defers or refuses.
- In Chromium: the sliders through a southern new year, double clicks on a garden's Remove, four
  languages, far time zones, and long text on a phone. Also the staff's tables, sorted and searched.
- Not tried: `stet deploy docker` and out/backup, which need tools that weren't installed.

### Bugs
1. **A grower's Save can undo another grower's temperature, without ever showing it.**
   - Input: load the sample. Two growers open Lake Plain. The first changes January from -5.5 to -6.
     The second changes August from 21 to 18, and saves. The first presses Save, is stopped, presses
     "Keep mine", and saves again.
   - Right: January is -6 and August is 18, or else the first grower is shown the August that they'd
     replace. Rule 5 in NOTES.md says that "nobody's save silently undoes someone else's". On these
     forms, changes to other separate fields are both kept, and a clash says what the other grower
     saved, as in "This changed to “1300”".
   - Seen, in Chromium: under the twelve months, the form says only "This changed while you were
     editing." It names no month or figure, and August still shows 21.0. After "Keep mine", August is
     saved as 21.0 again, though the first grower never touched it. Once that's released, Brandywine
     is listed to go out until June 23, where an August of 18 allows June 13. "Use theirs" drops the
     first grower's months, so neither button keeps both changes.

### For the owner to decide
No document rules these out.
- **An admin who's been disabled can get back in by an earlier invitation.** They invite a second
  address of theirs as an admin, and another admin then disables them. The link still works, and
  gives a full admin. The People list doesn't say who sent an invitation.
- **Two growers' frosts can be mixed into a date that neither entered.** One changes May 9 to May 20,
  while another saves April 28. The first is stopped, and asked only about the day. "Keep mine" leaves
  April 20, which is earlier than both. The form does show that date before it's saved.
- **A straight and a curly apostrophe make different names.** "Kellogg's Breakfast" and "Kellogg’s
  Breakfast" are both accepted as tomatoes, and are listed one after the other.
- **Accented letters sort after Z.** "By crop" puts Épinard after Zucchini, and the first screen puts
  Île-de-France after Yorkshire.
- **A printed catalog doesn't say that it's been searched.** With "tomato" in the box, the paper is
  headed "Lake Plain", "Edition 1", and has 2 of its 13 varieties, with no sign of the rest.
- **A long address in a description runs off a phone's screen.** At 360 pixels, a variety's page with
  "See https://www.example.org/growing_guides/winter_endive.html" scrolls sideways.
