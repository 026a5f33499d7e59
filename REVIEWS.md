# Reviews
The five bugs below have since been fixed, and the owner has settled the questions. NOTES.md has the rules, and README.md the limits.

## 2027-01-09, after keeping a trailer was added (8fcbcaf)
The highway below is Tokyo, Shizuoka, Nagoya, Osaka, and today is March 1, 2027.

### Bugs, worst first
**1. A trailer that a colleague has just kept can be sent away with no warning, which ends the keeping.**
- Input: K (home Osaka, due Mar 20) stands at Nagoya, where Ann and Bo work. "Rice" is booked to Osaka for Mar 9. Ann presses "To Tokyo" and "Send K". Bo keeps K for "rice". Ann presses "Record departure" before her page has heard of that, either at the same moment or while her connection is down for a few seconds.
- Right answer: K doesn't leave until Ann has been told that it's kept for "rice". NOTES.md and the ticket say that the dialog "says which load it's kept for". Keeping, letting go and sending an edited trailer are all refused from a screen that's behind.
- What it did: the dialog said nothing of the keeping, K left, and the keeping ended. Neither Ann nor Bo was told, and canceling the run doesn't bring a keeping back. The same happened with "Send home", with another booked load's dialog, and with the plan's "Send empty", for a run that the plan no longer wanted. A page that had caught up did warn, or withdrew its question.

**2. Minor: some kinds of dash make one plate two trailers.**
- Input: with "12-34" listed, add "12〜34" (wave dash, U+301C), "12⸺34" (two-em dash, U+2E3A) or "12─34" (U+2500, a line that looks like a dash).
- Right answer: the first two at least are refused, as "12ー34" and "12－34" are. NOTES.md says that no two share a number, whatever their "kinds of dash".
- What it did: it added each as another trailer. It took them as different depot names too.

**3. Minor: a reason, a number or a name that shows nothing is accepted.**
- Input: override a trailer that isn't suggested, and paste U+2800, the blank Braille pattern, as the whole reason.
- Right answer: it's refused. NOTES.md says that a reason "is refused if nothing of it would show".
- What it did: the trailer left, and the log reads "Not suggested:" with nothing after it. The same character alone is accepted as a trailer's number and as a depot's name.

### For the owner to decide
- **Should a trailer stay kept for a load that would make it late?** This is the open question in NOTES.md, and it can cost another load its trailer. J (home Osaka, due Mar 10) is alone at Nagoya, and is planned for "tea", to Osaka on Mar 2. Once J is kept for "rice", to Osaka on Mar 10, both loads show "No trailer", though "tea" would have taken J home. The warning is on "rice" alone.
- **Should anyone be told when a fleet manager ends a keeping?** Correcting a kept trailer's place or removing it ends the keeping, as NOTES.md says. But neither dialog says that it's kept, and the load just loses its mark, so the yard may go on readying it.
- **Should reordering the depots ask first, as closing one does?** L (home Tokyo, due Mar 4) stands at Osaka, and needs a special trip. Moving Osaka to just after Tokyo takes L off that list. That's one drag, with no question and no record.

### What was tried, with nothing else found
- On the built server, 6,000 random steps of booking, keeping, letting go, sending, arriving, canceling, correcting, removing and reordering depots, with kills and restarts. After each, every load's planned and kept trailer, and the empty runs, matched a model written for this review from NOTES.md.
- Two dispatchers keeping one trailer at once, 40 times. A stranger, a disabled person, a dispatcher calling a manager's exports, and repeated, disabled and withdrawn invitations.
- In Chromium, a colleague's changes behind the open Send, Keep and "Send empty" dialogs, a phone's width, another time zone, 200-character notes, markup in a number, and years from 0 to 9999.
- In scenes, keeping a trailer across midnight, a lost or late request, and a restart.
- 3,000 trailers with 1,000 loads, spread out and all in one yard. No screen or dialog took much over a second in Chromium. The People screen listed all of 1,101 people.

## 2027-01-09, a second look at the same code (e75ee9c)
This looked where the review above didn't. The code hasn't changed since, so its three bugs are still open. The highway and the date are as above.

### Bugs, worst first
**1. On a phone, tapping a depot with a long name picks the next depot.**
- Input: rename Shizuoka to "Shizuoka Relay Terminal", which has 23 of the 30 characters allowed. Open Osaka's board on a screen 390 pixels wide, with a trailer in the yard. Under "Where is the load going?", tap the middle of that depot's dot.
- Right answer: the yard is ranked for Shizuoka Relay Terminal, as it is when the name is "Shizuoka".
- What it did: it ranked the yard for Nagoya, whose button is drawn over the long name and its dot. "Shizuoka Logistics Center" did the same, and "Send" then offered "Send J to Nagoya". The heading and the dialog do say Nagoya, but a dispatcher who misses that records the run to the wrong depot. With a name of 20 characters, the tap was right.

**2. Minor: the fleet's search misses a trailer whose number is typed with other spaces, or with a Japanese keyboard's dash.**
- Input: with "品川 100 あ 12-34" and "T 1" listed, search the Fleet screen for "品川100あ12-34", "品川100", "12ー34" or "T1".
- Right answer: each finds its trailer. NOTES.md says that spaces in a number "don't count at all", that "T 1" is "T1", and that kinds of dash make no other number.
- What it did: it listed no trailer for any of them. Yet adding "品川100あ12-34" was refused with "Another trailer has that number."

### For the owner to decide
- **Should an empty run's trailer be held for the load that it was sent for?** Doing just what the plan asks can leave that load with no trailer. G (home Nagoya, due Mar 8) and H (home Shizuoka, due Apr 30) are each at home. Nagoya books "tea" to Osaka for Mar 6, and "rice" to Shizuoka for Mar 7. "Tea" gets G, and "rice" gets H, by an empty run that's to "Leave by Mar 6". Shizuoka presses "Send empty" today. At once "tea" gets H, and "rice" shows "No trailer", though G and H could still take one each. That follows NOTES.md's steps, but the question gives no warning, and H can't be kept until it has arrived.
- **Should a person's name be correctable, and should two people be allowed one name?** No screen changes a name once its invitation has been accepted, and everyone whom ADMIN_EMAIL adds is called "Fleet manager". When two of those each corrected a trailer's place, both entries were by "Fleet manager", so its changes didn't say who.
- **Should removing a trailer leave a record that can be seen?** A manager who removes G and adds it again with a later inspection date gets a page that says "No changes have been recorded yet", and lists no runs. NOTES.md allows that, but it's a way round the entries. The question before removing says only that the runs stay in the log.
- **Should People say when an invitation can't be used?** One whose mail the relay refused still shows "Invited", and only the server's log tells of it. So does one that's nine days old, and has expired. Inviting that person again takes their depot away, unless it's chosen again.

### What was tried, with nothing else found
- Accounts: two managers demoting or disabling each other at once, 30 times. Restarts with ADMIN_EMAIL naming a demoted, disabled or invited person, or a dispatcher. A changed password, a reset link after being disabled, and a demotion with People open. A stranger's view of the pages that the server draws, and calls from another site's page.
- Mail, with the relay down, the server killed meanwhile, and one refused address among good ones. The others arrived.
- Data from three earlier releases (72609f1, 2edb1b6 and 3a6d42d), and going back to each. README.md was right about when a release won't start. A second server on the same folder was refused. So was a journal that was cut short after a clean stop. One that was cut short after a kill started without its end, and said so in the log.
- In Chromium, an open dialog through a restart, an outage, a session that ends, and depots that move or close. Two managers editing one trailer, the Home filter with punctuation in names, a five-digit year, and 20 depots at widths from 320 to 1,280 pixels. The machine had no Japanese font, so Japanese text wasn't seen at its true width.
- In scenes, a booking form across midnight, a tab that was hidden for nine days, a double click on "Arrived", and 900 random steps by three people.
- 3,000 trailers, 1,000 waiting loads and 48,000 past runs and bookings, with 36 pages open. A board's reply took 0.15 s at most, and a save 0.01 s. Paging through the log gave each run once, in order.
