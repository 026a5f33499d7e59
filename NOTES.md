# Notes

## Open questions
None.

## Rules that always hold
Who may do what:
- Only people whom a fleet manager has invited can see anything. They all see every depot, trailer, run and waiting load, each load's kept trailer, and each trailer's changes.
- Only fleet managers see email addresses, invite people, and say who works at which depot.
- Only fleet managers list the depots, add or remove a trailer, record its inspection, or change its number, home or inspection date.
- A dispatcher can send only a trailer that's standing at their own depot. That goes for a fleet manager too, who has to take a depot's desk first.
- Only the depot that a run is going to can record its arrival, and only the one that sent it can cancel it.
- Only a dispatcher at the depot that a load leaves from can book it, cancel it or send it, or keep a trailer for it or let that go.

Trailers and runs:
- A trailer is never suggested if the run would leave it too few days to get home, at one depot a day. So one that's already late is never suggested, even toward home.
- Such a trailer leaves, loaded or empty, only if the dispatcher says why. Any visible reason will do, and it stays in the log.
- A trailer's number only ever settles the last tie in the ranking. It has no bearing on which trailers are suggested.
- A trailer is never on two runs at once.
- A run goes to another depot, and is expected a day later for each depot along the way. It keeps that day, whatever is done to the list of depots.
- A trailer moves only by a run, or by a fleet manager's correction while it's standing. None is removed while it's on the road.
- An inspection is recorded only while the trailer stands at home.
- No trailer's number, home or inspection date changes, and its place is never corrected, without an entry that truly says who, when, from what and to what. An entry is never changed or removed.
- A run ends once. Nothing else about it is ever changed, and it's never removed from the log.
- Every trailer's home, the depot where it stands, and both ends of its run are on the highway. So are both ends of a waiting load. A depot can't be closed while any of those needs it.

Booked loads and kept trailers:
- A booked load is never lost or sent twice. It's waiting, or canceled, or has just one run that wasn't canceled.
- The plan never leaves a trailer too few days to get home, and never sends one from a depot where it wouldn't be by then.
- Bookings and keepings change no ranking, and no list of special trips.
- A trailer is kept for one load at most, and a load has one kept trailer at most.
- A kept trailer stands at its load's depot, and that load is waiting.
- A kept trailer can be sent on any other run, a special trip included, but only by someone whose dialog said which load it's kept for. If it has been kept for a load that their screen didn't show, nothing changes, they're told, and they can send it once they've seen the warning. A keeping that has ended meanwhile, or one for the very load being sent, is no reason to refuse. An open question about a special trip is withdrawn if the keeping changes.

The screens:
- A tap on a depot, on its dot or its name, picks that depot. The board's own can't be picked, and a second tap on the picked one goes back to the yard.
- The fleet's search lists the trailers that match all of its words. A word matches any part of a number as numbers are compared, so a number that would be refused as a duplicate finds the trailer that has it. A word also matches the text of a row, without regard to capitals or accents.

## Other rules
Days:
- Days change at midnight in Japan, and every day is a driving day.
- On every screen, a date that isn't in the current year in Japan shows its year. This year's leave it out, apart from a board's heading, the fleet's list, and a trailer's own inspection dates and changes.
- A trailer's *days to spare* are the days until its inspection, less the days that it needs to get home. Getting home on the day of the inspection is in time.
- A trailer on the road is reckoned from the depot that it's going to, and from the day that it's expected, or today if that has passed.
- A trailer with three days to spare or fewer is marked as urgent, or as due soon if it's home or on its way there.

The ranking:
- Trailers that a run brings closer to home rank first, with the fewest days to spare at the top. The rest follow, with the most days to spare after the run at the top. One whose last spare day the run would use up comes last, even if it ends closer. In each of the three groups, a tie goes first to whichever ends nearest home, and then by trailer number.
- At any width from 320 pixels, and with any names, "Where is the load going?" shows each depot's whole name, and none overlaps another. Those that don't fit go on the next line. A name is broken only if it's wider than a whole line.

Runs:
- A run may go to any other depot. A trailer that passes its home doesn't stop there.
- A trailer needs a special trip when it's away with no days to spare, or is away and late. That's an empty run straight home. Any trailer that's away from home may be sent on one, from its own page.
- A dispatcher may send any trailer in their yard empty to another depot, planned or not, under a load's rules. The log marks it as an empty run, and not as a special trip, even if it goes home.
- An arrival can't be undone, so the page asks first if it's early.
- Canceling a run puts its trailer back where it left from.
- The log shows each depot's name and each trailer's number as they are now. A closed depot has its last name, and a removed trailer has the number that it left under.

A trailer's changes:
- A fleet manager who records an inspection gives the next date, which has to be after today. Any other date that's entered may be in the past, and the trailer then shows as late.
- A trailer's own page lists its edits, corrections and inspections, newest first, with the time in Japan. Depots and people have the names that they have now.
- One save makes one entry, and no reason is asked for. A refused save makes none, and nor does an edit or a correction that changes nothing, adding a trailer, a run, or keeping it or letting it go. An inspection always makes one, which is marked as an inspection even if the next date stays the same.
- A trailer from a release that had no entries starts with none. A removed trailer's entries stay saved, but no screen shows them.

Numbers and names:
- No two trailers share a number, and no two depots on the highway share a name, whatever their capitals, character widths, kinds of dash, runs of spaces or invisible characters. In a trailer's number, spaces of any kind, line breaks included, don't count at all, though it still shows as it was typed. So "T 1" is "T1", but "Shin Fuji" and "ShinFuji" are two depots.
- In numbers and depot names, these all count as one dash, in either width: Unicode's dash punctuation, the minus sign, the long vowel mark "ー", the line "─" and the tilde.
- A number, a name or a reason is refused if nothing of it would show. In each of them, the blank Braille pattern (U+2800) counts as a space, and U+FFFC as invisible. One that an earlier release saved stays as it is, and a fleet manager can correct such a number or depot's name.
- Wherever trailers are in order of number, the fleet's list included, a run of the digits 0 to 9 counts by its value, however long it is, so T-2 comes before T-10. Spaces are dropped first, so "1 0" is ten. The rest is compared as text, by Unicode's codes, without regard to capitals or widths. Two numbers that differ only in leading zeros go in their order as text, so T-02 comes before T-2.

Depots and desks:
- A person works at one depot at most. With none, they can only look. Closing a depot leaves its dispatchers with none.
- Closing a depot that lies between two others makes trips past it count a day shorter, so trailers may drop off the special trips. The question before closing it says so. If a colleague's change has since moved it to or from an end of the highway, nothing is closed, and the manager can press again. Reordering the depots asks nothing.
- A fleet manager can load a sample fleet, but only while there are no depots.

Booking and sending:
- A load is booked to another depot, for any day from today to 14 days ahead, with an optional note of up to 200 characters. A booking can't be edited, and one that's canceled stays so, and isn't shown.
- Waiting loads go in order of day, and then of booking. One whose day has passed stays, marked overdue, and is planned for today, ahead of today's own.
- A booked load can be sent on its day or later, on any trailer in the yard, under that day's rules. The kept or planned trailer is offered first if it's there and suggested, and the rest follow in the ranking's order.
- The run takes the load's destination and note, and the load stops waiting. Canceling that run makes it wait again, in its old place. A load that has left can't be canceled unless its run is canceled first.
- A load that's sent unbooked leaves every booking waiting. The dialog warns of that if a booked load could go to the same depot today.

Keeping a trailer:
- A dispatcher may keep any trailer that stands in their yard for one of their waiting loads, planned or not, and the load then shows it as "Kept". They can let it go, or keep another in its place. Either is refused if a colleague has changed the load's kept trailer since it was shown, and they can press again.
- A trailer that its load would leave too few days to get home stays kept, since its date may yet be moved. It has a warning, and no planned run at all. The load gets a trailer as usual, which is offered first, and the kept one heads those that aren't suggested.
- A keeping ends when its trailer leaves, or its load is sent or canceled, and canceling a run doesn't bring it back. It also ends, with no warning, when a fleet manager removes the trailer or corrects its place to another depot. An edit or an inspection doesn't end it.

The plan:
- It covers the whole highway, as things stand now. It's advice, and reserves nothing itself. It assumes no inspections or special trips.
- A kept trailer gets its load, unless that would leave it too few days, and no earlier run, loaded or empty. After that load it's free as usual. The steps below are for the other loads.
- A trailer is free today where it stands, or else where its run ends, on the expected day, or today if that has passed. One that gets a load is next free at that load's destination, on the day it would arrive.
- For each day in turn:
  1. Each of that day's loads, in order, gets the trailer that its board would suggest first on that day, of those free at its depot by then.
  2. Then each that has none, in order, gets the nearest trailer that's free elsewhere in time to come empty by that day, at a depot a day, and that the board would then suggest. Between equally near ones, that day's ranking at the load's depot decides.
  3. A load that still has none shows "No trailer".
- A board lists its waiting loads, each with its day, destination, note and planned trailer. Unless that trailer is in the yard, it says where it's coming from, which is the start of the run, planned or under way, that brings it to this depot. If it's in the yard but is planned to leave and come back first, the board says both, as in "In the yard now, and later back from Osaka".
- A board lists the empty runs that the plan wants from its depot, with the last day to leave. The highway lists them all, and every load with no trailer, even while there are no trailers. Each list is soonest first, and empty runs that tie go in the order of their loads.
- A planned empty run is offered for sending only when its trailer is in the yard and has no earlier planned run. The highway offers it to that depot's dispatchers too.
- In a ranking or among the special trips, a trailer shows its next planned run, loaded or empty.
- With 3,000 trailers and 1,000 waiting loads, a board's reply takes under a second.
