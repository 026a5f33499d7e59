# Reviews

## 2027-01-09, after keeping a trailer was added (8fcbcaf)
The highway below is Tokyo, Shizuoka, Nagoya, Osaka, and today is March 1, 2027.

### Bugs, worst first
**1. A trailer that a colleague has just kept can be sent away with no warning, which ends the keeping.**
- Input: K (home Osaka, due Mar 20) stands at Nagoya, where Ann and Bo work. "Rice" is booked to Osaka for Mar 9. Ann presses "To Tokyo" and "Send K". Bo keeps K for "rice". Ann presses "Record departure" before her page has heard of that, either at the same moment or while her connection is down for a few seconds.
- Right answer: K doesn't leave until Ann has been told that it's kept for "rice". NOTES.md and the ticket say that the dialog "says which load it's kept for". Keeping, letting go and sending an edited trailer are all refused from a screen that's behind.
- What it did: the dialog said nothing of the keeping, K left, and the keeping ended. Neither Ann nor Bo was told, and canceling the run doesn't bring a keeping back. The same happened with "Send home", with another booked load's dialog, and with the plan's "Send empty", for a run that the plan no longer wanted. A page that had caught up did warn, or withdrew its question.

**2. Minor: some kinds of dash make one plate two trailers.**
- Input: with "12-34" listed, add "12〜34" (wave dash, U+301C), "12⸺34" (two-em dash, U+2E3A) or "12─34" (U+2500, a line that looks like a dash).
- Right answer: the first two at least are refused, as "12ー34" and "12－34" are. NOTES.md says that no two share a number, whatever their "kinds of dash".
- What it did: it added each as another trailer. It took them as different depot names too.

**3. Minor: a reason, a number or a name that shows nothing is accepted.**
- Input: override a trailer that isn't suggested, and paste U+2800, the blank Braille pattern, as the whole reason.
- Right answer: it's refused. NOTES.md says that a reason "is refused if nothing of it would show".
- What it did: the trailer left, and the log reads "Not suggested:" with nothing after it. The same character alone is accepted as a trailer's number and as a depot's name.

### For the owner to decide
- **Should a trailer stay kept for a load that would make it late?** This is the open question in NOTES.md, and it can cost another load its trailer. J (home Osaka, due Mar 10) is alone at Nagoya, and is planned for "tea", to Osaka on Mar 2. Once J is kept for "rice", to Osaka on Mar 10, both loads show "No trailer", though "tea" would have taken J home. The warning is on "rice" alone.
- **Should anyone be told when a fleet manager ends a keeping?** Correcting a kept trailer's place or removing it ends the keeping, as NOTES.md says. But neither dialog says that it's kept, and the load just loses its mark, so the yard may go on readying it.
- **Should reordering the depots ask first, as closing one does?** L (home Tokyo, due Mar 4) stands at Osaka, and needs a special trip. Moving Osaka to just after Tokyo takes L off that list. That's one drag, with no question and no record.

### What was tried, with nothing else found
- On the built server, 6,000 random steps of booking, keeping, letting go, sending, arriving, canceling, correcting, removing and reordering depots, with kills and restarts. After each, every load's planned and kept trailer, and the empty runs, matched a model written for this review from NOTES.md.
- Two dispatchers keeping one trailer at once, 40 times. A stranger, a disabled person, a dispatcher calling a manager's exports, and repeated, disabled and withdrawn invitations.
- In Chromium, a colleague's changes behind the open Send, Keep and "Send empty" dialogs, a phone's width, another time zone, 200-character notes, markup in a number, and years from 0 to 9999.
- In scenes, keeping a trailer across midnight, a lost or late request, and a restart.
- 3,000 trailers with 1,000 loads, spread out and all in one yard. No screen or dialog took much over a second in Chromium. The People screen listed all of 1,101 people.
