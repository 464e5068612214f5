# Reviews

## 2027-01-09, at 0b17868
Two bugs, both on the page and both seen in Chromium.

### Bug 1. A preparation that's typed but not picked is thrown away without a word
- **Input:** add the sample classes, open Morning flow and edit Bridge. Type `Cobra` in "Prepared by", without picking it from the list or pressing Enter. Click in Cue, and press Save. Then release the class.
- **Right answer:** Cobra is saved as Bridge's preparation, or the form is stopped and says that it hasn't been chosen. At Save the form reads "Prepared by: Cobra", above "No version has this pose without all of these." NOTES.md's rule 15 says that an edit saves all that the teacher asked for, and SPEC.md that no version has a pose without its preparation.
- **What it did:** the form closed with no message, and Bridge had no preparation. Members' 20 minute version has Bridge and no Cobra. With Cobra picked from the list, it has both. "Add a pose" loses the typed name in the same way.

### Bug 2. A lead teacher's press isn't stopped after some changes that others make
- **Right answer:** NOTES.md says, "If someone else changes a class or its release while a lead teacher's review screen is open, their next press is stopped once and they're told."
- **Input, and what it did.** In each of these the first press went through, and they weren't told:
  1. A class is released, and is in review again. Lead teacher A has its review screen open, and lead teacher B withdraws it. Five seconds later A presses "Release to members". The class that B had just withdrawn is back on offer at every length.
  2. A opens the review screen of a draft, and goes to another tab. Its teacher renames its first pose to Headstand, and sends it for review. A comes back and presses "Release to members", and members get Headstand. It's the same if the tab stays in view. The press is stopped if the class was already in review when A opened it.
  3. A class is released, and is in review again. A has its review screen open, and its teacher edits a pose. A presses Withdraw and confirms, and it's withdrawn. This one does no harm that I can see, so the note may be what's wrong.

### For the owner to decide
NOTES.md allows each of these, but each could hurt someone.
- **A length can have no version though other rounds would fit.** Take a series of 1 to 3 rounds, with Lunge (2:00–2:30, Medium) and Warrior (6:00–7:00, Low), and a rest of 5:00–8:00. At 20 minutes two rounds are cut, and the teacher is told "No choice of poses was found" and to widen the times. Three rounds of Lunge alone fit, and that's the version once Warrior is saved for 40 and 60 minutes. Other rounds would have fitted at 1,149 of some 90,000 random lengths, nearly all with times that hardly vary. At 30 more, a pose was dropped though other rounds would have kept them all.
- **Saving a minor pose for the hour can cost a class both home versions.** In The way to Wheel, set Low lunge, which is Low, to 60 minutes only. Wheel needs it and is essential, so there's no 20 or 40 minute version. That's so for 8 of its 17 poses. The teacher is told why. These are NOTES.md's open questions.
- **A withdrawn class can still be started offline.** A member whose tab was offline began it ten minutes after the withdrawal, and was told only that the page couldn't be brought up to date. That matters if it was withdrawn as unsafe.
- **Escape discards a pose's form without asking,** and a cue that was typed can't be got back.
- **The planner gave up** at 100 of 14,256 lengths of large random classes, and said so. All had 50 poses or more, and fixed times. Some had no more than one preparation to a pose.

### What I tried, and found nothing wrong with
- **The planner:** 30,249 random classes of up to 11 poses through the built server, with series, preparations and poses saved for the longer versions, at all three lengths. I compared what's left out, the rounds, whether there's a version, the drops and their reasons with a search of my own that tries every choice. Each that fitted was released, and members were sent no id of a pose that's left out. The slowest of 4,752 classes of 15 to 120 poses opened in 0.23 s.
- **The server:** a visitor, a member, another teacher and a demoted one; eight releases at once; one request sent eight times; eight callers adding poses past the limit of 120; a kill during saves, which lost none of 4,410; odd times and names; inviting someone who has an account, and joining when invited.
- **The page:** two people editing one pose; a pose removed under its form; a reload during typing; a double press and a lost reply; editing a copy; dragging into, within and out of a series; a restart and a new release during a practice; and the list of poses and the review screen at 360 wide.
- **Not tried:** a real phone or printer, any browser but Chromium, the bell, and damaged data files.

## 2027-01-09, second review, at 7c13ebc
I looked where the first review didn't. The code is the same, so its two bugs still stand. Two more, both on the page and both seen in Chromium 156.

### Bug 3. While its tab is hidden, the timer's bell is late or doesn't ring, so the sides are unequal
- **Input:** add the sample classes and release Morning flow. Start its 20 minute version, go to another tab of the same window, as you would to put on music, and follow the class by its bell. Leave it for ten minutes or more, since the first minute's bells can be on time.
- **Right answer:** a bell as each step begins, which is every 45 seconds from 5:45 to 13:15, or else a warning that the timer has to stay in view. SPEC.md gives both sides equal time, and the bell is there for someone who can't look. With the tab in view, every bell of the first 13:15 came on the second.
- **What it did:** bells came up to 55 seconds late, and two never came. Nothing said so, and the countdown was right when the tab was read.

  | Pose, 0:45 a side | Bells due | Bells rung | By ear |
  |-|-|-|-|
  | Low lunge | 5:45, 6:30 | 6:25, 6:30 | 0:05 on the right, 0:55 on the left |
  | Warrior I | 7:15, 8:00 | 7:25, 8:25 | 1:00 on the right, 0:20 on the left |
  | Warrior II | 8:45, 9:30 | 8:45, and next at 10:25 | 1:40 on the right, and no bell for the left |
  | Tree | 11:45, 12:30 | 11:45, and next at 13:25 | 1:40 on the right, and no bell for the left |

  A second run, which hid the tab after 20 seconds, missed 4 of the first 14 bells. Both were in headless Chromium with its usual handling of hidden tabs, and I noted the time at which the page began each tone.

### Bug 4. The list of classes is wider than a phone
- **Input:** sign in as anyone on a touch screen of 360 by 740, and open Classes. It's the same at 375 wide, but not at 390, and not in a narrow window with a mouse.
- **Right answer:** it fits, as the other screens do at that size. It's the first screen that a member sees, and src/screens.tests means it to fit at 360.
- **What it did:** the page is 386 wide. The Level filter runs off the right edge, and the page slides sideways. The bar with Classes, Studio and People is below the bottom of the screen until you scroll down.

### For the owner to decide
README.md or NOTES.md allows each of these, or says nothing, but each could hurt someone.
- **With large text, the timer loses its countdown.** README.md says that it's tested only at the usual size. With the browser's text at 150%, take Standing strong on a phone of 360 by 560. Pause covers the countdown, the cue has gone, and Previous and Next are half off the screen. Pause lies over the countdown at 390 by 664 too. At 640 by 300, Pause is partly off the screen.
- **A length that the lead teacher left out is ticked again without a word.** Untick 20 minutes, look at the class's Poses tab and come back, or reload. Release then offers all three. NOTES.md allows it, since they left the screen, but a note that they'd typed does come back from Poses, so the form looks kept.
- **The Poses screen doesn't say that lengths were held back.** After a release of just 40 minutes it shows all three versions, under "Members see this class as it is here."
- **A session that ends during a practice hides the timer, which runs on.** The member gets the sign-in form, and can't pause until they've signed in. I ended it by changing the password elsewhere. Sessions also end 30 days after signing in.

### What I tried, and found nothing wrong with
- **Upgrades:** data from the builds before series (87e8ce5) and before a pose's choice (97491f3). Releases, versions and history were the same afterwards. A practice went on through the upgrade, and a form in an old page was refused and overwrote nothing. The old builds refuse the new data, as README.md says.
- **Damaged data:** the store's logs, each deleted, cut short or with a bit changed, with DATA_THERE=1. The server refused to start or had everything. The exception is a log that's cut short after a kill, where it starts without the lost part and logs that.
- **Spare time:** in 5,656 versions of random classes, each pose's share was within 20 seconds of the exact proportion in 95% of them, and within 71 seconds in all. The "Shortened" notes named just the shortened poses, with the right times.
- **Size:** 1,300 people, 3,300 released classes, and 1,000 releases of one class. No list or history took the server over half a second. The slowest screen took 2.5 s, with 120 poses that each need all the earlier ones and have changed since the release.
- **People and mail:** joining and invitations through the page; a relay that refuses one address, fails twice, and a kill meanwhile, after which the others came within five minutes; two lead teachers demoting each other at once, 200 times; a restart with a demoted or a teacher's ADMIN_EMAIL; a disabled invitation; and Back after signing out.
- **The page:** an hour's class printed to PDF from dark mode; the bell and the wake lock through pausing and muting; the changes since a release, for case, spaces and moves; Cancel and reopening; typing in one class and opening another; a series changed under its form; saves and moves on a slow or dead line; refusals on a short screen; a class that's only a rest; and odd addresses.
- **Not tried:** a real phone, speaker or printer, any browser but Chromium, a screen reader, and backups.
