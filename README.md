# Stillpoint

Stillpoint is a web app that turns a yoga studio's hour-long classes into shorter ones for practice at home. A teacher lists a class's poses once, each with a shortest and a longest time, a priority and any pose that prepares for it. The app derives the 20, 40 and 60 minute versions, and gives a reason for every cut. A lead teacher reviews and releases them. Members pick a length, and read the timed sequence or follow it with a timer.

A teacher can also save a pose for the longer versions, or group poses into a series, which is done all on the right and then all on the left. NOTES.md has the rules, and AGENTS.md says how to work on the code.

## Trying it
You need Stet, and Node 22.15 or later. Start the server from this folder:

    ADMIN_EMAIL=you@example.com ADMIN_PASSWORD=a-long-password stet run --watch

1. Open http://127.0.0.1:8081, and sign in with that address and password. You're the first lead teacher, so you can both write a class and release it.
2. Go to **Studio**, press **Add four sample classes**, and open **Morning flow**. Its 20 minute version has 12 of its 18 poses, and a final rest of 3:15. The first of the six that are dropped is Seated twist: "Low priority. Even with every pose at its shortest the class was 5:30 over, and this saves 1:30."
3. Press **Send for review**, and open the **Review** tab, which has the versions side by side. Triangle reads Dropped, 2 × 1:00 and 2 × 1:30, and the totals are 20:00, 40:00 and 60:00.
4. Press **Release to members**.
5. Go to **Classes**, which is what members see. Morning flow is there, with "20 min · 12 poses · 3:15 rest". Open it to read the timed sequence, or press **Start** there for the timer.

| Starts at | Pose | Held for |
|-|-|-|
| 0:00 | Seated breathing | 1:00 |
| 1:00 | Cat and cow | 0:45 |
| 1:45 | Downward dog | 0:45 |
| 2:30 | Sun salutations | 3:15 |
| 5:45 | Low lunge, right side | 0:45 |
| 6:30 | Low lunge, left side | 0:45 |
| … | twelve more steps | … |
| 16:45 | Savasana | 3:15 |
| 20:00 | End of class | |

You invite teachers from **People**, and members join from the sign-in screen with **Create an account**. `stet run` prints the mail that it would send them.

## The timer's limits
The bell keeps time in a hidden tab, but can't ring while a device stops the page or its sound altogether, as a locked phone may. The bells that are missed then don't ring afterwards, and the next comes on time.

The whole timer fits a screen from 360 by 560, or 640 by 300, with the browser's text from 100% to 150%. Its text grows only as far as there's room, which on the smallest screens is very little. Above 150% nothing is promised.

## How sure each rule is
A rule that's *proved* holds for every input, in any call that returns. One that's *checked* is tested as the server runs, so a mistake gives an error in place of a bad class. One that's *only tested* has been tried on some inputs. The proofs take Stet's store and sign-in on trust, and none covers the page.

Run `stet prove` for the proofs and `stet test` for the tests. `stet test --scripts` also tests the built server, with Chromium and Python.

### Versions
- **Checked:** A version adds up, has each pose's preparation and each series' first pose, keeps to the teacher's times and rounds, and has nothing that's saved for a longer version. A release has the class's own poses in order, with every essential one. A series has two poses or more, begins with one that has sides, and overlaps no other.
- **Proved:** A version's timed sequence adds up exactly, and ends with the final rest. It has the version's poses in order, each after its preparation and within its times. The left side follows the right with the same poses, rounds and times.

### The planner
- **Proved, a step at a time:** A pose is left out just when it's saved for a longer version, or needs one that's left out. A length that leaves out an essential pose is refused, and an essential pose is never dropped. No round is cut if shortening is enough, and no pose is dropped if it's enough with the rounds that are left.
- **Only tested:** The finished version has just what those steps keep, and the sums that say whether shortening is enough are right. Each series starts with its most rounds. The right rounds and poses go, and a version is found if there is one with the rounds that are left. Those choices are compared with slow models, on classes of up to 12 poses at 20 minutes. The explanations and the sharing of spare time are only tested too.

The planner doesn't go back to try other rounds. It can also give up, and then says so. In the classes tried, that takes some 40 poses whose times hardly vary.

### Editing
- **Proved:** Only its teacher or a lead teacher can change a draft, and an edit takes it out of review. An edit that's accepted saves what the request asked for, and leaves the class's other poses and every other class alone. A copy has its class's summary, level, poses, series and final rest.
- **Checked:** Only a lead teacher can set someone else's name.
- **Only tested:** A valid request is accepted. A series has the right poses after one of them is moved or removed. Sending for review, sending back, taking back and deleting are refused from a screen that's behind.

### Releases
- **Proved:** Only a lead teacher's release or withdrawal changes what's on offer, and only for that class. A release is never changed or removed, and never comes back once it's replaced or withdrawn. It has the class that was in review, in the planner's versions, which are those that the review screen is sent. It has just the revision, teacher's name, versions and lengths that the request names. Each edit, release and withdrawal is counted, and Release and Send back are refused unless the request has the count of other people's changes.
- **Only tested:** That count is added up rightly, and the screen sends what it showed. So it's only tested that a decision is stopped once after someone else's change, and not after one's own.

The proofs about saved data cover this build's changes, and not the rows that another build saved.

### What people can see
- **Proved:** Members are sent just the classes on offer, each with the description, teacher and timed sequences that it was released with. Only its teacher or a lead teacher can open a draft. A member or another teacher who asks for one, or for its history, can't tell whether it exists.
- **Only tested:** The rest of a class's card is right, members are sent nothing of a pose that's left out, and the other routes give nothing away.

### The page
All of this is **only tested**, in a simulated browser or in Chromium, and never on a real phone. That covers what each screen shows and sends, how it fits a touch screen from 360 wide, and the timer's layout and bell. With text at 150%, screens other than the timer can slide sideways on a small phone. The timer's keeping a phone awake isn't tested.

## Stet's parts
The page uses the look, data_table, sortable, diff_view, combobox, dialog, menus, tabs, toasts, notices and icons. It leaves out shortcuts, since the timer's one key is Space on its focused button, and tooltips, since nothing that someone needs is behind a hover. The pose list is sortable and not a data_table, whose rows can't be dragged.

## Putting it online
Stet's pages are experimental. Don't go back to an earlier build without a backup from that time, since it may not start on data that a later one has saved.

For a hosting service, run `stet release --verify --target x86_64-linux-gnu` and then `stet deploy docker`, which adds a Dockerfile and out/backup. `stet help deploy` lists the other targets. Ship everything in out/, and give it these settings:
- HOST=0.0.0.0 serves other machines, and PORT is 8080 by default. HOSTS lists the names that people call it by, separated by commas, such as notes.example.com or a router's nas.lan or nas.fritz.box. The server refuses any other, apart from an address or a local name such as localhost.
- STET_BEHIND_PROXY=https says that a proxy in front of it handles TLS. With no proxy, as on a local network, set it to `none`. Passwords and cookies then travel unencrypted.
- DATA is the folder that it saves in, which has to be on a disk that lasts. After the first start, set DATA_THERE=1, so that it won't start empty if that disk is missing. Back it up with `out/backup --from FOLDER --to NEW_FOLDER`, and never with cp.
- ADMIN_EMAIL and ADMIN_PASSWORD add a lead teacher. Use an address that's yours, since its mail can reset the password. Lead teachers can demote or disable each other, and if none can sign in, a new address adds another.
- SMTP is the mail relay's HOST:PORT, and SMTP_LOGIN is user:password@HOST if it needs a login. MAIL_FROM is the sender's address, and SITE_URL is where a mail's links lead.
