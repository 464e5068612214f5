# Notes

## Open questions
None.

## Rules that always hold
Every version:
1. It adds up exactly to its advertised time of 20, 40 or 60 minutes.
2. It ends with the final rest.
3. It gives the right and the left side the same time. In every round of a series, the left side follows the right with the same poses, in the same order and for the same times.
4. It never has a pose unless every pose that prepares for it comes earlier. Nor does it have any of a series without its first pose, which is the way in.
5. It keeps the teacher's order and every essential pose, and holds each pose between its shortest and longest time. Each series in it has a number of rounds that its teacher allowed.
6. It never has a pose whose teacher saved it for a longer version.

Releases:

7. Members see only the latest release of a class that's on offer, and never a draft, a cut, what's left out or a review note.
8. A release never changes, and never comes back once it's replaced or withdrawn. A teacher's later edits reach members only in a new release.
9. Only a lead teacher can release a class, or withdraw it.
10. What's released is the class that was sent for review, in just the versions that the lead teacher saw.
11. Nothing but a release or a withdrawal changes what members are offered.
12. No first press releases a change that someone else made under the lead teacher's open screen.

Who may do what:

13. A visitor can only join or sign in. A member reads and practices released classes.
14. A teacher also writes classes. Only its teacher and the lead teachers can see or change a draft.
15. A lead teacher also reviews classes, and gives out roles.

Editing:

16. An edit saves all that the teacher asked for, and nothing else.
17. A pose's form never closes as saved without a preparation that it showed.
18. A copy has all of its class: its summary, level, poses, series and final rest.

Practice:

19. A member can always see which pose and side they're in, and in a series which round, and can pause or close without scrolling.
20. Someone who follows the bell gives both sides equal time.

## Other rules
Every screen fits a touch screen from 360 wide, and doesn't slide sideways.

People:
- Anyone with an email address may join as a member, and can then read every released class.
- There's no limit on a teacher's classes, since teachers are invited.

Planning:
- A time is 5 seconds to an hour, in steps of 5, and is typed as 1:30, 45s or 2m. For a pose with sides it's for each side. Moving between poses takes no time of its own.
- Outside a series, each pose with sides is done on the right and then the left, before the next begins.
- A class has up to 120 poses. A pose may have several preparations, and needs them all.
- Picking a suggested name sets the pose's picture, sides and times. It sets the cue too, unless the teacher has written their own.
- While "Prepared by" holds typing that wasn't picked, other than spaces, Save and Add save nothing. The form keeps all its typing, and says by that field to pick a pose or clear it. No pose is guessed, even from its whole name.
- Escape may close a form and discard its typing, as Cancel does.
- A preparation can't be removed, or moved after the pose that needs it. If the class has its name more than once, it's shown as in "after Lunge (2 of 3)".
- Poses are dropped only if shortening and cutting rounds aren't enough. The lowest priority goes first, then the one that saves most, then the later one. A preparation stays for as long as a pose that needs it.
- A dropped pose doesn't come back, even if a later cut leaves room for it. The time is better spent on the more important poses.
- If dropping a pose would leave too little to fill the time exactly, it's spared, and the next one goes.
- A class that's short enough can still miss by 5 seconds, if only its poses with sides can stretch. Then just one pose with an odd 5 seconds goes, with any that it prepares for. With a series it can miss by up to 35 seconds, and several poses may have to go. Those are the least important that will do, and none goes that could stay.
- The planner may give up, so long as it says so. If there are too many choices to try, the class has no version at that length, and its teacher is told to widen some times. A more important pose is never dropped to get round that.
- Spare time is shared in proportion to each pose's range and priority. The final rest counts as essential.
- The hour is fitted just as the shorter versions are. A class needn't fit every length.

Series:
- A series has every pose from its first to its last, and at least two. It has a name of up to 80 characters, and a fewest and a most number of rounds, from 1 to 4. Series can't overlap, or include the final rest.
- Its first pose must have sides. The others are done on both sides whether or not they have any, so their times are for each.
- A pose that's added or moved between two poses of a series joins it. One that's put just before or after it doesn't, unless it was already in it. A moved pose leaves only if it's no longer next to one of the others.
- In the list of poses, each drag handle is level with the pose that it moves, and clear of a series' heading.
- Ungrouping a series keeps its poses, and a series that's left with one pose is ungrouped. Any other edit that would break these rules is refused, with the reason.
- Changing a series is an edit like any other, for review, history and release.
- A round is the kept poses in order on the right, and then on the left. A pose has the same time in every round.
- Each series starts with its most rounds. While the class is too long with every pose at its shortest, one round goes: from the series with the most left, then the one where it saves most, then the later one. None goes below its fewest, and none goes just to make the times add up.
- A round is spared if without it the class would be too short with every pose at its longest, and the next series is tried.
- Only then are poses dropped, and the rounds stay as they are. A pose goes from every round, so what it saves counts each time that it's done.
- The first pose stays as long as any of the others, as a preparation does. If it alone stays it still has its rounds, and if it goes too, the version doesn't have the series.
- Teachers see each version's rounds, and the reason for each round that's cut or spared, even at a length that doesn't fit. They're told when a pose stays because it's the way in.
- The timed sequence and its printout give the series, round and side of each step in a series.

Saving a pose for the longer versions:
- Each pose is for every length, for 40 and 60 minutes, or for 60 minutes only. It starts at every length, as do the poses that were saved before there was a choice. The final rest has no choice.
- At any other length it's left out before a round is cut or a pose is dropped, and what's left is fitted as usual. Its own preparations stay, unless they're dropped.
- A pose that needs one that's left out is left out too, whatever was chosen for it. So a series' first pose takes the whole series with it.
- There's no version if what's left can't be fitted, or if an essential pose is left out, since the choice doesn't outrank Essential. The teacher is told why, and what was left out.
- The explanations list what's left out apart from what's dropped. They say that its teacher chose that, or else which pose it needs.
- The list of poses and the review screen show the choice, unless it's every length. Where a version is without the pose for that reason, they say "Left out" and not "Dropped".
- Changing the choice is an edit like any other, for review, history and release.

Review:
- A class can be sent for review once it fits one length. Any edit takes it out of review.
- Sending a class back needs a note, which its teacher sees until they send it again.
- A lead teacher may release their own class.
- The lead teacher chooses the lengths to release. A release replaces the last one at every length.
- If someone else has edited, released or withdrawn a class since a lead teacher opened its review screen, their next press of Release or Send back is stopped once, with the reason. That's so whatever its status was then, and whether or not the tab was hidden. It's the same if someone else took it back, sent it back or changed its teacher's name, but not if they only sent it for review.
- A lead teacher's own changes stop nothing, even from another tab, once the screen shows them.
- Withdraw is stopped only if the release on offer has changed.
- A length that the lead teacher has left out stays out until they release the class or leave the screen.
- A withdrawn class goes from members' screens at once, even during a practice. A tab that's hidden or offline may go on with it until it's back. A new release leaves a practice that has begun as it was.
- The studio shows the versions that the planner makes today. After an update to the planner, those can differ from a release of the same class, until it's released again.
- A class can't be deleted while members can see it. A copy belongs to whoever makes it.
- A release keeps the teacher's name as the lead teacher saw it. A teacher's classes stay when they leave, and the lead teachers look after them.

The timer:
- On any screen from 360 by 560 upright, or 640 by 300 sideways, it shows the pose's name and side, any series and round, its countdown, the next pose, the time left and all five buttons at once. The closing screen shows Done.
- All of that holds with the browser's text from 100% to 150%. Its text grows only as far as there's room, and is never smaller than at 100%.
- The picture shrinks to make room. A name that's too long is cut short, whether it's the class's, the series', the pose's or the next pose's, but a side and a round always show.
- A cue that's too long scrolls in its own place, and starts from its first line at each step.
- A notice, such as that the phone is offline, takes the place of the class's name, so that it covers nothing.
- The bell rings once as each step begins and once as the class ends, within a second, whether or not the tab is in view. One that can't ring in that second doesn't ring at all.
- Previous and Next ring it at once, even while paused, and so does Previous on the first step, which starts that again. Resume doesn't, and nor does switching the bell on.
- Switching the bell off silences it at once, and so does anything that closes the timer.
