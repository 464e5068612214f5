# Notes

## Rules that always hold
Every version:
1. It adds up exactly to its advertised time of 20, 40 or 60 minutes, and ends with the final rest.
2. It gives the right and the left side the same time. Outside a series, a pose with sides is done on the right and then the left, before the next begins. A round of a series is its kept poses in order on the right and then on the left, and a pose has the same time on each side of every round.
3. It never has a pose unless every pose that prepares for it comes earlier. Nor does it have any of a series without its first pose, which is the way in.
4. It keeps the teacher's order and every essential pose, and holds each pose between its shortest and longest time. Each series in it has a number of rounds that its teacher allowed.
5. It never has a pose whose teacher saved it for a longer version.

Releases:

6. Members see only the latest release of a class that's on offer, and never a draft, a cut, what's left out or a review note. A release replaces the last one at every length.
7. A release never changes, and never comes back once it's replaced or withdrawn. Nothing but a release or a withdrawal changes what members are offered.
8. What's released is the class that was sent for review, in just the versions and under the teacher's name that the lead teacher saw. Any edit takes a class out of review.
9. No first press releases a change that someone else made under the lead teacher's open screen. If someone else has edited, taken back, sent back, released or withdrawn the class, or changed its teacher's name, the next press of Release or Send back is stopped once, with the reason. That's so whatever its status was when the screen was opened, and whether or not the tab was hidden. Sending it for review stops nothing. Nor do the lead teacher's own changes, even from another tab, once the screen shows them.

Who may do what:

10. A visitor can only join or sign in. Anyone with an email address may join as a member, who reads and practices every released class.
11. A teacher, who has to be invited, also writes any number of classes. Only its teacher and the lead teachers can see or change a draft.
12. A lead teacher also reviews classes, and gives out roles. Only a lead teacher can release or withdraw a class, and it may be their own.

Editing:

13. An edit saves all that the teacher asked for, and nothing else.
14. A pose's form never closes as saved without a preparation that it showed. So while "Prepared by" holds typing that wasn't picked, other than spaces, Save and Add save nothing. The form keeps all its typing, and says by that field to pick a pose or clear it. No pose is guessed, even from its whole name.
15. A copy has all of its class: its summary, level, poses, series and final rest.

Practice:

16. Within the limits that README.md gives, the timer shows all of these at once, with no scrolling: the pose's name and side, any series and round, its countdown, the next pose, the time left and all five buttons. The closing screen shows Done.
17. Someone who follows the bell gives both sides equal time. It rings once as each step begins and once as the class ends, within a second. One that can't ring in that second doesn't ring at all.

## Other rules
Writing a class:
- A time is 5 seconds to an hour, in steps of 5, and is typed as 1:30, 45s or 2m. For a pose with sides it's for each side. Moving between poses takes no time of its own.
- A class has up to 120 poses. A pose may have several preparations, and needs them all.
- Picking a suggested name sets the pose's picture, sides and times. It sets the cue too, unless the teacher has written their own.
- A preparation can't be removed, or moved after the pose that needs it. If the class has its name more than once, it's shown as in "after Lunge (2 of 3)".
- If someone else removes a pose, or ungroups a series, while its form is open, the form closes and the screen says why.
- A copy belongs to whoever makes it. Its name has " (copy)" added, unless that would make it longer than 80 characters.
- A class can't be deleted while members can see it. A teacher's classes stay when they leave, and the lead teachers look after them.
- Every screen fits a touch screen from 360 wide, and doesn't slide sideways. In the list of poses, each drag handle is level with the pose that it moves, and clear of a series' heading.

Making a series:
- A series has every pose from its first to its last, and at least two. It has a name of up to 80 characters, and a fewest and a most number of rounds, from 1 to 4. Series can't overlap, or include the final rest.
- Its first pose must have sides. The others are done on both sides whether or not they have any, so their times are for each.
- A pose that's added or moved between two poses of a series joins it. One that's put just before or after it doesn't, unless it was already in it. A moved pose leaves only if it's no longer next to one of the others.
- Ungrouping a series keeps its poses, and a series that's left with one pose is ungrouped. Any other edit that would break these rules is refused, with the reason.

The planner fits each length by the four steps below, the hour too. A class needn't fit every length.

First it leaves out what's saved for a longer version:
- Each pose is for every length, which is how it starts, or for 40 and 60 minutes, or for 60 minutes only. The final rest has no choice.
- A pose that needs one that's left out is left out too, whatever was chosen for it. So a series' first pose takes the whole series with it. A left-out pose's own preparations stay, unless they're dropped.
- There's no version if an essential pose is left out, since the choice doesn't outrank Essential, or if what's left can't be fitted.

Then it cuts rounds:
- Each series starts with its most rounds. A round goes only while the class is too long with every pose at its shortest. It goes from the series with the most left, then the one where it saves most, then the later one. None goes below its fewest.
- A round is spared if without it the class would be too short with every pose at its longest, and the next series is tried.

Then, if shortening still isn't enough, it drops poses, and the rounds stay as they are:
- The lowest priority goes first, then the one that saves most, then the later one. A pose goes from every round, so what it saves counts each time that it's done.
- A preparation stays for as long as a pose that needs it, and a series' first pose for as long as any of the others. If that alone stays it still has its rounds, and if it goes too, the version doesn't have the series.
- A dropped pose doesn't come back, even if a later cut leaves room for it. The time is better spent on the more important poses.
- If dropping a pose would leave too little to fill the time exactly, it's spared, and the next one goes.
- A class that's short enough can still miss by 5 seconds, if only its poses with sides can stretch. Then just one pose with an odd 5 seconds goes, with any that it prepares for. With a series it can miss by up to 35 seconds, and several poses may have to go. Those are the least important that will do, and none goes that could stay.
- If there are too many choices to try, the class has no version at that length, and its teacher is told to widen some times. A more important pose is never dropped to get round that.

Last, it shares out the spare time:
- Each pose's share is in proportion to its range and its priority. The final rest counts as essential.

What teachers are shown:
- They see each version's rounds, or else why there's no version. Even then they see what was left out, and the reason for each round that's cut or spared. They're told when a pose stays because it's the way in.
- The explanations list what's left out apart from what's dropped. They say that its teacher chose that, or else which pose it needs.
- The list of poses and the review screen show a pose's choice of lengths, unless it's every length. Where a version is without the pose for that reason, they say "Left out" and not "Dropped".
- The studio shows the versions that the planner makes today. After an update to the planner, those can differ from a release of the same class, until it's released again.

Review:
- A class can be sent for review once it fits one length.
- Changing a series or a pose's choice of lengths is an edit like any other, for review, history and release.
- Sending a class back needs a note, which its teacher sees until they send it again.
- The lead teacher chooses the lengths to release. One that they've left out stays out until they release the class or leave the screen.
- Withdraw is stopped only if the release on offer has changed.
- A withdrawn class goes from a member's screen as soon as that's in view and online, even during a practice. A new release leaves a practice that has begun as it was.

The timed sequence and the timer:
- The timed sequence and its printout give the series, round and side of each step in a series.
- The timer's picture shrinks to make room, but its text is never smaller than at 100%. A name that's too long is cut short, whether it's the class's, the series', the pose's or the next pose's.
- A cue that's too long scrolls in its own place, and starts from its first line at each step.
- A notice, such as that the phone is offline, takes the place of the class's name, so that it covers nothing.
- Previous and Next ring the bell at once, even while paused, and so does Previous on the first step, which starts that again. Resume doesn't, and nor does switching the bell on.
- Switching the bell off silences it at once, and so does anything that closes the timer.
