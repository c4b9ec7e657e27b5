# Seed Catalogs by Climate

This is a web app for a seed company whose customers garden in different climates. A melon that ripens in one valley may never finish in another, so each region gets a catalog of its own. The app works out when each variety can be sown, started indoors, planted out and picked there, and it leaves out the varieties that can't ripen before the fall frost.

## Trying it
You need Stet, and Node 22.15 or later. Run this in the project's folder to start the app with an admin's account:

    ADMIN_EMAIL=you@example.com ADMIN_PASSWORD=a-long-password stet run --watch

1. Open http://127.0.0.1:8081, press **Sign in**, and sign in with that address and password.
2. Go to **Regions**, and press **Load the sample**. That adds five invented regions and fifteen varieties. It can only be loaded while there are none.
3. Go to **Releases**, open **Lake Plain**, and press **Release edition 1**.
4. Press **See what gardeners see**, and open **Brandywine**.

This tomato is too slow to sow outdoors in Lake Plain, so its page says "Start indoors only", and gives these dates:

| Start indoors | Plant out | Pick after planting out |
|-|-|-|
| Mar 29 – May 12 | May 10 – Jun 23 | Aug 22 – Sep 30 |

Move the slider under them to try one planting-out day. While you run the app like this, any mail, such as a code to join, is printed in the terminal. It also starts with no settings, but then has no admin.

## How it's used
- **Growers** enter each region's frosts and monthly temperatures, and each variety's needed warmth. They see what would ripen as they type.
- **Editors** see what has changed and what's held back, and release each region's catalog as a numbered edition, with a note. They can also change the note on the catalog's own page, which makes a new edition with the same figures.
- **Gardeners** choose a region and read its calendar chart, which needs no account. Whoever joins by themselves is a gardener, and can keep up to 300 plans in a private garden. It shows their next jobs, and warns them if a new edition spoils a plan.
- **Admins** invite people and give roles, and may do all of the above. Any admin can demote or disable another.

Each day gives a plant its degrees above the variety's base temperature, and the plant is ripe once those add up to its needed warmth. A variety may also have 1 to 12 whole weeks indoors, where each day counts as a day at 20 °C. Its seedlings can be planted out on any day after the spring frost that leaves them time to gather the rest before the fall frost.

Every region has two frosts. For a place that has none, a grower enters them a day apart in its coolest month, with the fall frost first: say a fall frost of January 14 and a spring frost of January 15. Its season is then the other 363 days, and nothing is listed that would be growing on those two.

A region can't be given another's name, and nor can a variety within its crop. Two names count as the same if they differ only in their capitals, their spacing or characters that show nothing.

NOTES.md has the other rules.

## What's proved
The proofs are about the calculation and the server, and not about the page. What they leave out is in the two sections after this one.

**Dates** (share/ripening.stet, share/catalog.stet and share/region.stet)
- A catalog lists a sowing day just when it's after the spring frost and gathers enough warmth before the fall frost. No warmth from indoors counts toward it.
- The same goes for a planting-out day, once the variety's days indoors are added. Its start day is exactly 7 days earlier for each week. A variety with no weeks has neither.
- The picking dates are the days on which the first and last sowings, or seedlings, ripen.
- No variety can be saved whose warmth indoors reaches its need, since it would be ripe in its pot.
- The frosts fall on the dates that were entered, and each day has its own month's temperature.
- Whichever route saves a region or releases an edition, no whole month between its frosts averages below freezing, even if an earlier build saved the figures. An edition that was already on show may still have such a month.

**Releases** (src/state.stet and src/releases.stet)
- A release from the review screen lists exactly the saved varieties that can ripen either way, once each, with the figures that are saved at that moment.
- What goes on show has the same fingerprint (SHA-256) as the catalog that the editor reviewed, and no other region's edition changes.
- If nothing has changed since the review, an editor's release is accepted just when a grower could save its frosts today.
- A release only replaces the note that came with the editor's review, which is the latest edition's, even if that's withdrawn. The new edition has the note that the editor sent.
- Saving a note from a catalog's page never changes the figures or dates on show, or brings back a withdrawn catalog. It's accepted just when it comes from an editor or an admin whose page has the edition on show, unless it would release frosts that couldn't be saved today.
- That Save releases nothing if the note is as it was. Otherwise it makes the next edition, with that note, and records that editor and the time. White space counts as no note. If the same Save is sent again, it makes no second edition.
- A withdrawal only hides the edition that the editor saw. An edition is only ever withdrawn or replaced by the next, and a region can't be removed while its catalog is on show.
- The catalog that's sent for a region, or with a garden, is that region's latest edition, unless it's been withdrawn.

**Figures** (src/regions.stet, src/varieties.stet and src/saving.stet)
- A call to revise or remove a region or a variety only succeeds if that's still as the grower saw it. It saves what they sent, and leaves the rest of that table alone.
- No name or crop is saved blank. Adding or revising never gives a region another's name, or a variety another's in its crop.

**Gardens** (src/state.stet and src/gardens.stet)
- Whichever route saves it, a new plan is listed by the edition on show in its garden's region: a sowing's day, or both of a start's days. No release, withdrawal or move removes a plan or changes its dates.
- A plan is accepted exactly when it's for the garden's region, is listed in that way, isn't there already with the same variety, kind and dates, and there's room among the 300. It's saved with the days that were sent.
- Adding or removing a plan leaves the rest as they were. A gardener who has a region is sent all of their plans, with the dates that were saved.

**Secrets** (src/secrecy.stet)
- The growers' unreleased figures make no difference to any of the six queries that a gardener or a visitor may call, or to choosing a region, planning a sowing or a start, or removing one. That includes each refusal.
- Nor do other people's gardens. No garden makes a difference to the staff's queries about regions, varieties and releases either.

**Roles** (src/state.stet, src/people.stet and src/sample.stet)
- Whichever route is called, only a grower or an admin changes the figures, and only an editor or an admin releases, withdraws or changes a note. Only an admin sets someone else's name, and only its gardener changes a garden.
- The calls that list, invite, promote or disable people, or load the sample, only succeed for an admin. Loading the sample releases nothing.
- Giving a role, disabling, enabling or withdrawing an invitation is refused unless the admin has seen the latest decision about that person. That goes by a count of decisions, so it notices an account that's been changed and changed back.

**Where the proofs stop**
- They take the growers' figures as right, and a frost's own month may be freezing.
- They take Stet's store and its accounts on trust, including that changes take effect one at a time. They say nothing of a call that panics, which saves nothing, or of rows that another build saved.
- Those about secrets list the calls by hand. They leave out signing in and the other changes to accounts, the list of people, the staff's writes, the stream that tells an open page to refresh, and how long a reply takes.

## What's checked as it runs
- A change saves nothing if it gives a region, or a variety of one crop, a name that counts as another's, whichever route makes it.
- A change that disables or demotes an admin saves nothing unless it leaves no open invitation listed as theirs. Nor can one be listed as anyone's but the enabled admin who sends it, or lose its sender while it's open.
- A saved catalog's dates are worked out again from its own figures when it's read from the disk.
- When a new build starts on older data, each catalog on show has to have a region, and each garden has to be under its owner's id.

## What's only tested
**Dates**
- The months have their real lengths. The calculation agrees with a slow model that uses a real calendar, over the whole range of figures that can be entered.
- The form and the server refuse weeks outside 1 to 12, and say when a variety would be ripe in its pot.
- Frosts that fail the other checks in NOTES.md, besides the one for a freezing month, are refused. Swapped ones are caught in climates whose winter is at least 12 °C colder than their summer, and whose frosts are within 90 days of midsummer.

**Releases**
- A catalog is in order of crop and name, and its fingerprint covers every figure. The list of catalogs describes each one rightly.
- Both of the note's boxes keep what's typed, and that's what goes out. One press is stopped after another edition, even if the page was waiting, offline, hidden or signed out (src/note_both_boxes.tests).
- Through drawn sequences of typing, reloads and another editor's releases, a note is only replaced or dropped while the review screen shows it (src/note_review_box.tests). On a catalog's page, it has to be the one that the box opened with, or the one beside it (src/note_catalog_box.tests).

**Figures**
- Good figures are accepted, and the right names count as blank or as the same (`look_of` in share/variety.stet). The sample only loads while there are no figures.
- The forms merge two growers' changes. In a region, each month and each frost ends as whoever changed it left it. If both did, the later one is shown the other's figure, and chooses (src/two_growers.tests).

**Secrets and roles**
- Gardeners and visitors are refused the staff's queries, which do show unreleased figures.
- No route tells an outsider about an unreleased figure, a garden or an email address. Each of those tests plays a scene with and without the secret, and compares the replies.
- Each role can do its own work. An admin's calls do what was asked, and a second invitation can't change the first.
- Through drawn histories and races, an invitation's link that hasn't expired works just while it's the latest, and its sender has been an enabled admin ever since (src/invitations.tests).

**The page**
- It shows what the server sent, and sends back what it showed. Tests read back a garden's jobs and warnings, the countdown, "Short by" and the charts, and compare them with answers that were worked out by hand.
- The widest chart, the bars' thickness and the note's box suit a phone and paper.

**The whole server**
- A save is made once, through lost replies and crashes.
- The server agrees with a plain model, through stale screens, restarts and calls that race (src/model.tests). A thorough run plays each of its six named races at least 128 times. Three longer races, with separate people, get only about ten orders.
- Data that four earlier builds really saved opens with its editions, its garden and its invitations unchanged, and its wintry seasons and twin names can be mended (src/earlier.tests).
- The built server copes with 40 regions, 600 varieties, a full garden and 1,000 invitations from one admin.

## Limits
**Invitations**
- An invitation that's been accepted stays when its sender is disabled or demoted, even if it made an admin. People doesn't say who sent it, so look over the other admins too.
- So does one that an earlier build saved, since it has no sender until it's sent again. People shows just "Invited", and an admin has to withdraw it by hand.

**Warmth**
- Each day is taken to be at its month's average. There's no wait for warm soil, so a region's windows for sowing and planting out all open on the same day, and there's no margin for a cool summer.
- A variety's base temperature and needed warmth are two figures. If one grower changes the base while another changes the warmth, the later Save is stopped once and both changes are kept, though the warmth was meant for the old base.

**Frosts**
- A mistyped frost can list sowings in a freezing month, since only the whole months between the frosts have to be above freezing.
- Swapped frosts can get through where the year's temperatures are nearly flat.

**Names**
- Similar letters from different alphabets are different, so "Lake Plain" with a Cyrillic "а" can be released beside the real one. Straight and curly apostrophes are different too.
- A release doesn't look at names. So two catalogs can be on show under one name, if a region is renamed but not released, and another takes its old name.
- Accented letters sort after Z.

**The page**
- A chart that's over a year wide may miss the second place where today comes.
- Cancel does nothing while a note's Save is waiting for the server, and that note may still be released.
- A reload or Back may only quote what was typed, in a notice, if someone else has changed that note or figure. A withdrawal closes the box on a catalog's page.
- A printed catalog doesn't say that it's been searched, and so is only part of the list.
- A long web address in a description runs off a phone's screen.

## Putting it online
For a hosting service, run `stet release --verify --target x86_64-linux-gnu` and then `stet deploy docker`, which adds a Dockerfile and out/backup. Ship everything in out/, and give it these settings. `stet doc DEPLOY BACKUPS` has the rest.
- HOST=0.0.0.0 serves other machines, and PORT is 8080 by default. HOSTS lists the names that people call it by, separated by commas, such as seeds.example.com or a router's nas.lan or nas.fritz.box. The server refuses any other, apart from an address or a local name such as localhost.
- STET_BEHIND_PROXY=https says that a proxy in front of it handles TLS. With no proxy, as on a local network, set it to `none`. Passwords and cookies then travel unencrypted.
- DATA is the folder that it saves in, which has to be on a disk that lasts. After the first start, set DATA_THERE=1, so that it won't start empty if that disk is missing. Back it up with `out/backup --from FOLDER --to NEW_FOLDER`, and never with cp.
- ADMIN_EMAIL and ADMIN_PASSWORD add an admin. Use an address that's yours, since its mail can reset the password. If no admin can sign in, a new address adds another.
- SMTP is the mail relay's HOST:PORT, and SMTP_LOGIN is user:password@HOST if it needs a login. MAIL_FROM is the sender's address, and SITE_URL is where a mail's links lead.

## Working on the code
AGENTS.md says what to keep in mind as you change things. Start reading at share/ripening.stet, which has the calculation. src/state.stet has the saved data and lists its rules, and src/access.stet says who may see and do what. The screens are in site/src/. A few of the tests need Chromium.

    stet prove              # proves the claims
    stet test --scripts     # runs the tests, and the built server
    stet accept             # records the saved types, after they change
    stet release            # writes the server, with the page in it, to out/

## Stet's parts
The page uses the starter's look, extra/data_table, icons, dialogs, toasts, tabs, menus, tooltips and a combobox. Stet has no chart here, so those are drawn in SVG. Four parts that might have fitted were left:
- extra/data_table isn't used for the calendar chart, whose rows are one drawing under a shared scale of months.
- extra/diff_view compares prose or code, and the editor needs to see which figures have changed.
- widgets/dialog isn't used for the note's box, since it would cover the catalog that the note is about, and be printed in its place.
- widgets/range_slider has two thumbs, and a day to sow or plant out needs one.
