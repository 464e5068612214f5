# Stillpoint

A yoga studio's class planner. A teacher lists an hour's poses once, and it derives the 20, 40 and 60 minute versions, with a reason for every cut. A lead teacher reviews and releases them. Members pick a length, and read the timed sequence or follow it with a timer. NOTES.md has the rules.

## Starting it
    ADMIN_EMAIL=you@example.com ADMIN_PASSWORD=a-long-password stet run --watch

Open http://127.0.0.1:8081 and sign in with those, as the first lead teacher. An empty Studio offers three sample classes, and People is where you invite teachers. `stet run` prints the mail that it would send. It needs Node 22.15 or later.

    stet test     # add --scripts for the built server, which needs Chromium and Python
    stet prove
    stet accept   # records the saved types, after they change

share/ has what a class and a version are. In src/, planner.stet derives a version, state.stet has the saved data and its rules, and access.stet says who may do what. site/ is the page.

## How sure each rule is
**Checked whenever a version is made or read back:** it adds up, has every pose's preparation, and keeps each time in its range. A release is also checked to have the class's own poses in order, with every essential one. The planner itself isn't proved, so a mistake in it would give an error in place of a bad version.

**Proved of the timed sequence that's made from a version** (share/timeline.stet):
- It adds up exactly to the advertised time, and ends with the final rest.
- Each right side is followed by the left, for the same time.
- No pose comes without its preparation before it, or is held for longer than its teacher allowed.

**Proved of every change to the saved data** (src/state.stet):
- A release is never changed or removed, and only a lead teacher can add one or change what's on offer.
- A new release has just the description, poses and rest of a class that was in review.
- Only its teacher or a lead teacher can change a draft.

**Proved about drafts:** one function opens them, and only for their teacher or a lead teacher. The two queries that show classes to members never call it. That its callers pass it the real user is only tested.

**Only tested:**
- That the planner finds a version when there is one, and drops nothing more important than it must. It's compared with trying every choice, on classes of up to six poses. On a large class whose times hardly vary, it may give up, and says that it found none.
- The explanations, and how spare time is shared.
- That members get the release that's on offer, and that a decision from a screen that's behind is refused.
- All that the page shows. The timer's bell and its keeping a phone awake aren't tested.

## Stet's parts
The page uses the look, data_table, sortable, diff_view, combobox, dialog, menus, tabs, toasts and icons. It leaves out shortcuts, since the timer's one key is Space on its focused button, and tooltips, since nothing that someone needs is behind a hover. The pose list is sortable and not a data_table, whose rows can't be dragged.

## Putting it online
Stet's pages are experimental, and `stet doc KNOWN.pages` lists their known bugs.

For a hosting service, run `stet release --verify --target x86_64-linux-gnu` and then `stet deploy docker`, which adds a Dockerfile and out/backup. Ship everything in out/, and give it these settings. `stet doc DEPLOY BACKUPS` has the rest.
- HOST=0.0.0.0 serves other machines, and PORT is 8080 by default. HOSTS lists the names that people call it by, separated by commas, such as notes.example.com or a router's nas.lan or nas.fritz.box. The server refuses any other, apart from an address or a local name such as localhost.
- STET_BEHIND_PROXY=https says that a proxy in front of it handles TLS. With no proxy, as on a local network, set it to `none`. Passwords and cookies then travel unencrypted.
- DATA is the folder that it saves in, which has to be on a disk that lasts. After the first start, set DATA_THERE=1, so that it won't start empty if that disk is missing. Back it up with `out/backup --from FOLDER --to NEW_FOLDER`, and never with cp.
- ADMIN_EMAIL and ADMIN_PASSWORD add a lead teacher. Use an address that's yours, since its mail can reset the password. Lead teachers can demote or disable each other, and if none can sign in, a new address adds another.
- SMTP is the mail relay's HOST:PORT, and SMTP_LOGIN is user:password@HOST if it needs a login. MAIL_FROM is the sender's address, and SITE_URL is where a mail's links lead.
