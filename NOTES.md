# Notes

## Rules that must always hold
1. A sample garment is never needed by two models at once, including while they dress, and there is time to steam it between a day's outfits.
2. A plan moves a booked shot only to make room or to lower the cost. A reordering is adopted only if it lowers the cost in whole cents, and no saving is reported twice. Giving a break another place is a reordering, and putting shots or breaks back after one, at no more cost, is part of it. No move loses or adds an outfit, and nor does adding a break. Changing an outfit's garments moves nothing, and alters no arrival or fee.
3. Once arrival times are confirmed, nobody is asked to come earlier.
4. The day can be worked: one shot at a time, with time to dress, within the studio's hours and the model's availability. Every break is taken whole, within its range, free of the work that it stops, and nothing drops or shortens one to save money or make room.
5. A model is paid from their first shot to their last, once, to the nearest cent.
6. An outfit is booked at most once, on a day before its launch.
7. An outfit or a break gets `no_room` only if it fits nowhere in the day's order of shots and breaks, or, for an outfit, the day has 200 shots.
8. No settled day gets cheaper by swapping two shots, or by moving one shot, one break or one model's shots together, as README.md describes.
9. A call sheet stays as it was issued, names included, until the day is confirmed again.
10. An agent sees and changes only their own models, and a merchandiser sees no rates. Of the breaks, an agent sees only the times of those in their model's paid time. This doesn't cover what they can guess from call times, the `revision` or which outfits are booked.
11. Only whoever requested an outfit, or a producer, changes its garments, and nobody changes the rest of it.

## Other rules

### The studio
- There is one shoot a day, with one set. Dressing rooms and steamers never run out.
- Nobody dresses before the studio opens. Its hours can't shrink past a booked shot, run past midnight, or include the hour in which the clocks change. Hours that shut out both a shot and a break's range get `shots_outside`.
- A day begins when its shoot opens. From then on its hours, its plan and its models' availability can't change. An outfit that wasn't shot can still be taken off, and a draft canceled.

### Models and their pay
- Windows that touch or overlap are joined, and a shot and its dressing fit in one window.
- When a model's availability shrinks, their shots that no longer fit go back to waiting, even on a confirmed day. The reply lists them as `released_outfits`. Taking a shot off moves no other, and no break.
- Dressing for a model's first shot isn't paid, and they arrive earlier to do it. All the time between their shots is paid, even a gap in their availability.
- Half a cent is rounded up for each model, and the day's cost is the sum of those fees.
- A model keeps the rate at which they were booked for a day, for as long as they have a shot on it. Nothing is owed to one who is dropped from a confirmed day.
- A model's new agent sees her confirmed calls, with the fees that the old one agreed.

### Outfits and garments
- An outfit has one model, whom the merchandiser names. A picture of two models together can't be booked.
- A garment's code has only capital letters, digits and hyphens. Garments and models are never removed.
- A garment begins and ends the day on the rail. It's steamed between any two of a day's outfits, even on the same model, and at no other time, so two shoots need no gap between them. Taking it off has no time of its own, so its steaming time has to cover that.
- A garment's steaming time can't change while it's booked on a day that hasn't begun.
- A change of garments is refused for the first of these that applies: 400, 404, `not_yours`, `begun` and `garment_clash`. So the list that an outfit already has can get `begun` too. An outfit that isn't booked can be changed even after its launch.

### Plans
- A booked outfit is never pushed out by a more urgent one, even if the same plan booked it.
- A plan doesn't keep room for later outfits by giving an earlier one a dearer time, or by moving a booked shot for it. So a day that's planned in stages may hold fewer outfits than one that's planned at once.
- An outfit that needs a shift pushes later shots back or pulls earlier ones forward, and those that the same plan has just booked give way first. A shift is passed over if another moves no booked shot or break further, and one less. Of the rest it takes the cheapest, and then the one with the fewest minutes moved.
- A cheaper day also puts back models and breaks that have taken each other's times on the set, if that costs no more. Those that block each other only through a garment or dressing stay moved. On a day that had no shots, a plan may move any break within its range.
- Closing a gap or postponing a shot is adopted only if it's cheaper, and counts in `saved_cents` with 0 `exchanges`. Moving all of a model's shots is one exchange, unless it keeps the order, and so only postpones them.
- A plan's search for exchanges has a fixed effort, which only a large day uses up. If it has changed nothing by then, the day is settled unless one exchange or one model's move would make it cheaper.

### Breaks
- A break that has to shift others takes the cheapest place. Among equals it takes the one whose last shot ends soonest, and then the first.
- Two breaks may have the same name. One that's deleted and added again has a new id, so a confirmed day stays `changed`.
- A request about a break is refused for the first of these that applies: 400, 404, `begun`, `break_outside`, `too_many_breaks` and `no_room`.

### Confirming
- A draft with no shots can't be confirmed, even if it has breaks. Confirming an unchanged day makes no new revision, unless one of its models has another name than on the sheet.
- The same garments in another order make a confirmed day `changed`. So does a garment that was dropped, and is put back with another steaming time than it was confirmed with.
- A new confirmation may make an arrival later, and that time then binds. It still binds if the model is dropped and booked again on that day.
- An outfit that's taken off a confirmed day and confirmed on another is on both call sheets, until the first is confirmed again.
- A day on which arrivals were confirmed can't be canceled. Take its outfits off and confirm it again, and each agent sees a `call` of null.

### Accounts and limits
- A producer can't disable their own account, and a disabled account stays disabled.
- The limits are 200 shots a day, 12 garments an outfit, 24 windows a day and 10,000 days of availability for a model, 10,000 outfits yet to launch, 100,000 each of garments, models and shoots, and a rate of 10 million euros an hour. A body may have 64 KiB, so a producer can choose about 1,800 outfits for one plan.
