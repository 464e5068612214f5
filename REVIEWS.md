# Reviews

## 2027-01-09, at 0b17868
Two bugs, both on the page and both seen in Chromium.

### Bug 1. A preparation that's typed but not picked is thrown away without a word
- **Input:** add the sample classes, open Morning flow and edit Bridge. Type `Cobra` in "Prepared by", without picking it from the list or pressing Enter. Click in Cue, and press Save. Then release the class.
- **Right answer:** Cobra is saved as Bridge's preparation, or the form is stopped and says that it hasn't been chosen. At Save the form reads "Prepared by: Cobra", above "No version has this pose without all of these." NOTES.md's rule 15 says that an edit saves all that the teacher asked for, and SPEC.md that no version has a pose without its preparation.
- **What it did:** the form closed with no message, and Bridge had no preparation. Members' 20 minute version has Bridge and no Cobra. With Cobra picked from the list, it has both. "Add a pose" loses the typed name in the same way.

### Bug 2. A lead teacher's press isn't stopped after some changes that others make
- **Right answer:** NOTES.md says, "If someone else changes a class or its release while a lead teacher's review screen is open, their next press is stopped once and they're told."
- **Input, and what it did.** In each of these the first press went through, and they weren't told:
  1. A class is released, and is in review again. Lead teacher A has its review screen open, and lead teacher B withdraws it. Five seconds later A presses "Release to members". The class that B had just withdrawn is back on offer at every length.
  2. A opens the review screen of a draft, and goes to another tab. Its teacher renames its first pose to Headstand, and sends it for review. A comes back and presses "Release to members", and members get Headstand. It's the same if the tab stays in view. The press is stopped if the class was already in review when A opened it.
  3. A class is released, and is in review again. A has its review screen open, and its teacher edits a pose. A presses Withdraw and confirms, and it's withdrawn. This one does no harm that I can see, so the note may be what's wrong.

### For the owner to decide
NOTES.md allows each of these, but each could hurt someone.
- **A length can have no version though other rounds would fit.** Take a series of 1 to 3 rounds, with Lunge (2:00–2:30, Medium) and Warrior (6:00–7:00, Low), and a rest of 5:00–8:00. At 20 minutes two rounds are cut, and the teacher is told "No choice of poses was found" and to widen the times. Three rounds of Lunge alone fit, and that's the version once Warrior is saved for 40 and 60 minutes. Other rounds would have fitted at 1,149 of some 90,000 random lengths, nearly all with times that hardly vary. At 30 more, a pose was dropped though other rounds would have kept them all.
- **Saving a minor pose for the hour can cost a class both home versions.** In The way to Wheel, set Low lunge, which is Low, to 60 minutes only. Wheel needs it and is essential, so there's no 20 or 40 minute version. That's so for 8 of its 17 poses. The teacher is told why. These are NOTES.md's open questions.
- **A withdrawn class can still be started offline.** A member whose tab was offline began it ten minutes after the withdrawal, and was told only that the page couldn't be brought up to date. That matters if it was withdrawn as unsafe.
- **Escape discards a pose's form without asking,** and a cue that was typed can't be got back.
- **The planner gave up** at 100 of 14,256 lengths of large random classes, and said so. All had 50 poses or more, and fixed times. Some had no more than one preparation to a pose.

### What I tried, and found nothing wrong with
- **The planner:** 30,249 random classes of up to 11 poses through the built server, with series, preparations and poses saved for the longer versions, at all three lengths. I compared what's left out, the rounds, whether there's a version, the drops and their reasons with a search of my own that tries every choice. Each that fitted was released, and members were sent no id of a pose that's left out. The slowest of 4,752 classes of 15 to 120 poses opened in 0.23 s.
- **The server:** a visitor, a member, another teacher and a demoted one; eight releases at once; one request sent eight times; eight callers adding poses past the limit of 120; a kill during saves, which lost none of 4,410; odd times and names; inviting someone who has an account, and joining when invited.
- **The page:** two people editing one pose; a pose removed under its form; a reload during typing; a double press and a lost reply; editing a copy; dragging into, within and out of a series; a restart and a new release during a practice; and the list of poses and the review screen at 360 wide.
- **Not tried:** a real phone or printer, any browser but Chromium, the bell, and damaged data files.
