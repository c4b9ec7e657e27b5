# Seed Catalogs by Climate

A seed catalog that works out each region's sowing and picking dates from its warmth and frosts, and leaves out the varieties that can't ripen there.

- **Growers** enter regions and varieties, and see what would ripen as they type.
- **Editors** see what has changed and what's held back, and release each region's catalog.
- **Gardeners** choose a region and read its calendar chart. Once signed in, they can plan sowings in a private garden, which warns them if a new edition spoils one.
- **Admins** invite people and give roles, and may do all of the above. Any admin can demote or disable another.

NOTES.md has the rules, and the questions that the brief left open.

## Starting it

    ADMIN_EMAIL=you@example.com ADMIN_PASSWORD=a-long-password stet run --watch

Open http://127.0.0.1:8081 and sign in. To try it out, load the sample under Regions, and then release a catalog under Releases. Mail, such as a code to join, is printed. With no settings it starts too, but has no admin. `stet run --watch` and the tests need Node 22.15 or later.

    stet prove              # proves the claims
    stet test --scripts     # runs the tests, and the built server
    stet accept             # records the saved types, after they change
    stet release            # writes the server, with the page in it, to out/

Start reading at share/ripening.stet, which has the calculation. src/state.stet has the saved data and its rules, and src/access.stet says who may see and do what. The screens are in site/src/.

## What's proved
- Every sowing day in a catalog is after the spring frost and gathers enough warmth before the fall frost, and every such day is listed. Its picking dates are the days on which the first and last sowings ripen. Turning dates into days of the season, and finding each day's temperature, are only tested.
- A variety with no such day is never listed. A release lists every other variety, with the figures that are saved at that moment.
- Changing the growers' figures makes no difference to the three queries that show figures to gardeners: the list of catalogs, a catalog and a garden. That no other call gives them away is only tested.
- Only a grower or an admin can change the figures, and only an editor or an admin can release or withdraw. An edition is never changed in any other way, and a region can't be removed while its catalog is on show.
- Only its gardener can change a garden. The check on a new sowing accepts exactly the safe days of the catalog that it's given. That it's given the one on show is only tested.

The proofs take Stet's store and its accounts on trust.

## What's only tested
- The editor releases just what they saw, and a late or simultaneous save doesn't undo another.
- Nobody can see someone else's garden. The compiler also checks that only one function can open a saved garden.
- Each role can do its own work, and is refused the rest. A save is made once, through lost replies and crashes.
- Everything on the page, including the charts, which tests read back and compare with answers that were worked out by hand.
- The calculation agrees with a slow model that uses a real calendar, and the built server copes with 40 regions and 600 varieties.

## Stet's parts
The page uses the starter's look, extra/data_table, icons, dialogs, toasts, tabs, menus, tooltips and a combobox. Stet has no chart here, so those are drawn in SVG. Three parts that might have fitted were left:
- extra/data_table isn't used for the calendar chart, whose rows are one drawing under a shared scale of months.
- extra/diff_view compares prose or code, and the editor needs to see which figures have changed.
- widgets/range_slider has two thumbs, and a sowing day needs one.

## Putting it online
For a hosting service, run `stet release --verify --target x86_64-linux-gnu` and then `stet deploy docker`, which adds a Dockerfile and out/backup. Ship everything in out/, and give it these settings. `stet doc DEPLOY BACKUPS` has the rest.
- HOST=0.0.0.0 serves other machines, and PORT is 8080 by default. HOSTS lists the names that people call it by, separated by commas, such as seeds.example.com or a router's nas.lan or nas.fritz.box. The server refuses any other, apart from an address or a local name such as localhost.
- STET_BEHIND_PROXY=https says that a proxy in front of it handles TLS. With no proxy, as on a local network, set it to `none`. Passwords and cookies then travel unencrypted.
- DATA is the folder that it saves in, which has to be on a disk that lasts. After the first start, set DATA_THERE=1, so that it won't start empty if that disk is missing. Back it up with `out/backup --from FOLDER --to NEW_FOLDER`, and never with cp.
- ADMIN_EMAIL and ADMIN_PASSWORD add an admin. Use an address that's yours, since its mail can reset the password. If no admin can sign in, a new address adds another.
- SMTP is the mail relay's HOST:PORT, and SMTP_LOGIN is user:password@HOST if it needs a login. MAIL_FROM is the sender's address, and SITE_URL is where a mail's links lead.
