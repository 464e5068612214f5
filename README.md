# Stillpoint

A yoga studio's class planner. A teacher lists an hour's poses once, and it derives the 20, 40 and 60 minute versions, with a reason for every cut. Poses can be grouped into a series, which is done all on the right and then all on the left, and loses rounds before any pose is dropped. A pose can be saved for the longer versions, and is then left out of the others. A lead teacher reviews and releases them. Members pick a length, and read the timed sequence or follow it with a timer. NOTES.md has the rules.

## Starting it
    ADMIN_EMAIL=you@example.com ADMIN_PASSWORD=a-long-password stet run --watch

Open http://127.0.0.1:8081 and sign in with those, as the first lead teacher. An empty Studio offers four sample classes, one with a series, and People is where you invite teachers. `stet run` prints the mail that it would send. It needs Node 22.15 or later.

    stet test     # add --scripts for the built server, which needs Chromium and Python
    stet prove
    stet accept   # records the saved types, after they change

share/ has what a class and a version are. In src/, planner.stet derives a version, state.stet has the saved data and its rules, and access.stet says who may do what. site/ is the page.

## The timer's limits
The bell keeps time in a hidden tab, but can't ring while a device stops the page or its sound altogether, as a locked phone may. The bells that are missed then don't ring afterwards, and the next comes on time.

The whole timer fits a screen from 360 by 560, or 640 by 300, with the browser's text from 100% to 150%. Its text grows only as far as there's room, which on the smallest screens is very little. Above 150% nothing is promised.

## How sure each rule is
The proofs are about calls that return, and take Stet's store and sign-in on trust. None covers the page.

**Checked as the server runs,** so that a mistake gives an error in place of a bad class:
- A version adds up, has every pose's preparation, keeps each time in its range, and has no pose that's saved for a longer version. Each series in it has its first pose, which is its way in, and a number of rounds that its teacher allowed.
- A release has the class's own poses in order, each in its own series, with every essential one. It's proved that this check lets nothing else through.
- A series has two poses or more, begins with one that has sides, and overlaps no other.
- Only a lead teacher can set someone else's name.

The first three are checked whenever one is made or read back, and the last at each change.

**Proved of the timed sequence that's made from a version** (share/timeline.stet):
- It adds up exactly to the advertised time, and ends with the final rest.
- The left side has the same poses as the right, in the same order, in the same rounds and for the same times.
- Outside a series, each right side is followed at once by the left. A series is done all on the right and then all on the left, for each of its rounds in turn, with nothing in between.
- No pose comes without its preparation before it, or is held for more or less time than its teacher allowed.
- It has each of the version's poses in order, and just once if left sides and later rounds aren't counted. For a released version, that's the teacher's order.

**Proved of the planner's steps** (src/lineup.stet, src/rounds.stet, src/dropping.stet). It leaves out what's saved for a longer version, then cuts rounds, and then drops poses:
- A pose is left out if it's saved for a longer version, or if its preparation or way in is left out. No other pose is. If every pose may be in the version, they all go on to the next step, in order.
- A length that leaves out an essential pose is refused.
- No round is cut if shortening the poses is enough.
- An essential pose is never dropped. No pose is if shortening is enough with the rounds that are left.

Each step is proved by itself. That the finished version has just the poses and rounds that the steps keep is only tested. So are the sums that say whether shortening is enough, and that each series starts with its most rounds. It's also only tested that a class whose poses are all for every length has the same versions as before there was that choice.

**Proved of every change to the saved data** (src/state.stet):
- A release is never changed or removed, and only a lead teacher can add one or change what's on offer.
- A new release has just the description, poses, series and rest of a class that was in review. Its versions are the planner's for that class, and no two have one length.
- A new release takes the place of the last. One that was replaced or withdrawn never comes back, and a deleted class isn't on offer.
- Only its teacher or a lead teacher can change a draft. Each change is a new revision, and an edit takes the class out of review.
- Each edit, release or withdrawal of a class adds to the count of its changes by whoever made it.

These don't cover rows that an earlier build saved. But the server won't start on rows that offer a deleted class, or any release but a class's latest.

**Proved of a teacher's edits** (src/poses.stet, src/classes.stet, share/sequence.stet), when the server accepts one:
- An edit of a pose, a series, the final rest or the description saves every field as the request has it. Adding a pose, and making or ungrouping a series, save what was asked for.
- Moving or removing a pose changes no other pose, and no series' name or rounds. Only the series that it was in can get a new first or last pose, or be ungrouped. What becomes of that series is only tested.
- Everything else in the class stays as it was, except that it may leave review. No other class changes. That a form sends what was typed is only tested.
- A copy has its class's summary, level, poses, series and final rest, and a name that begins with its class's. It belongs to whoever made it, and no other class changes.

**Proved of a lead teacher's decision** (src/classes.stet, src/review.stet):
- The review screen is sent the saved class and the planner's versions of it.
- A release is made only of the revision, the teacher's name and the versions that the request names, at just the lengths that it asks for. That the request names what the screen showed is only tested.
- Release and Send back are refused unless the request has the true count of other people's changes to the class. Adding that count up is only tested, and so is that the screen sends the one that it was opened or last stopped with.
- A withdrawal goes through if it names the release that's on offer, and is refused otherwise.
- Releasing or withdrawing one class leaves every other on offer as it was.
- No other save changes what's on offer, whoever makes it. The compiler checks that only those two can reach it (src/main.stet).

**Proved of what members are sent** (src/library.stet): the list has just the classes on offer at the chosen length, each with the description and the teacher that it was released with. The rest of each card isn't proved. A class that's on offer comes with the timed sequence of each released version, and any other is refused.

**Proved about drafts** (src/access.stet, src/privacy.stet):
- One function opens them, and only for their teacher or a lead teacher. The two queries that show classes to members never call it.
- No draft makes any difference to the reply for a released class.
- A member or another teacher who asks for a draft or its history gets the same refusal whether or not it exists. That the other routes give nothing away is only tested.

**Only tested:**
- That the planner finds a version when there is one with the rounds that are left, and drops nothing more important than it must. It doesn't go back to try other rounds. Its exact choice is compared with trying every one on classes of up to 12 poses, at 20 minutes and with a fixed rest, also with its limits turned down until it reaches them. Classes of up to 120 poses are built around a version that it has to match or better.
- Which rounds are cut or spared, and which poses go after that. Both are compared with a slow model, on classes of 9 poses with a few series, at 20 minutes, also with some poses left out.
- Which poses a series has after a move or a removal, and when that's refused, which is compared with a model too.
- That when the planner gives up, it says so and offers no version at that length. In the classes tried, that takes some 40 poses or more, whose times hardly vary and many of which need a preparation.
- The explanations, including that the reason for each drop, each round and each pose that's left out is true, and how spare time is shared.
- That members are sent nothing of a pose that's left out.
- That each drag handle is level with its pose, in Chromium at 1280 and 360 wide.
- That the Studio's list still opens with 1,000 of the largest classes. The compiler checks that it never runs the planner.
- That a valid request is accepted, and that sending for review, sending back, taking back and deleting are refused from a screen that's behind.
- That every screen fits a touch screen, in Chromium at 11 widths from 360 with the longest names. So do the dialogs. That's at the usual size of text. At 150%, screens other than the timer can slide sideways on a small phone.
- That the whole timer fits the screen, in Chromium with a touch screen. Every step of a class with extreme names and cues, with series and without, is measured on 11 screens at the usual size of text, and on 9 with text up to 150% (test/large_text.py).
- All that the page shows and sends, including a class that changes under an open review screen, or one that's withdrawn or released again during a practice. The timer's keeping a phone awake isn't tested.
- That a pose's form saves just the preparations that it shows, and that Release and Send back are stopped once after someone else's change and not after one's own. Both are tried on drawn runs of events.
- That each bell rings once and on time, and no other does. test/bell.py compares 20 drawn practices with a model, in Chromium on made-up clocks, as they're hidden, stopped, paused, skipped, muted and closed. slow/bell_in_real_time.py listens to Morning flow in a hidden tab on the real ones. No phone or other browser has been tried.

## Stet's parts
The page uses the look, data_table, sortable, diff_view, combobox, dialog, menus, tabs, toasts, notices and icons. It leaves out shortcuts, since the timer's one key is Space on its focused button, and tooltips, since nothing that someone needs is behind a hover. The pose list is sortable and not a data_table, whose rows can't be dragged.

## Putting it online
Stet's pages are experimental, and `stet doc KNOWN.pages` lists their known bugs.

Once a class has a series, a build from before series won't start on the data. The same goes for a pose that's saved for the longer versions. And once a class has been edited, released or withdrawn in this build, one from before changes were counted won't start.

For a hosting service, run `stet release --verify --target x86_64-linux-gnu` and then `stet deploy docker`, which adds a Dockerfile and out/backup. Ship everything in out/, and give it these settings. `stet doc DEPLOY BACKUPS` has the rest.
- HOST=0.0.0.0 serves other machines, and PORT is 8080 by default. HOSTS lists the names that people call it by, separated by commas, such as notes.example.com or a router's nas.lan or nas.fritz.box. The server refuses any other, apart from an address or a local name such as localhost.
- STET_BEHIND_PROXY=https says that a proxy in front of it handles TLS. With no proxy, as on a local network, set it to `none`. Passwords and cookies then travel unencrypted.
- DATA is the folder that it saves in, which has to be on a disk that lasts. After the first start, set DATA_THERE=1, so that it won't start empty if that disk is missing. Back it up with `out/backup --from FOLDER --to NEW_FOLDER`, and never with cp.
- ADMIN_EMAIL and ADMIN_PASSWORD add a lead teacher. Use an address that's yours, since its mail can reset the password. Lead teachers can demote or disable each other, and if none can sign in, a new address adds another.
- SMTP is the mail relay's HOST:PORT, and SMTP_LOGIN is user:password@HOST if it needs a login. MAIL_FROM is the sender's address, and SITE_URL is where a mail's links lead.
