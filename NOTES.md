# Notes

## Open questions about the spec
- Is a shot in a new outfit's way if only the day's order makes it so? When a shift pushes one shot past another's time, say into its model's next window, the other is pushed too, though it could stay if the two changed places. That would be a reordering, so rule 2 allows it only if it's cheaper.

## Rules that must always hold
1. A sample garment is never needed by two models at once, including while they dress, and there is time to steam it between a day's outfits.
2. A reordering is adopted only if it lowers the cost in whole cents, and it never loses or adds an outfit. Moving a break to another place is a reordering. Putting shots or breaks back after one, at no more cost, is part of it.
3. Once arrival times are confirmed, nobody is asked to come earlier.
4. The day can be worked: one shot at a time, with time to dress, within the studio's hours and the model's availability.
5. A model is paid from their first shot to their last, once, to the nearest cent.
6. An outfit is booked at most once, on a day before its launch.
7. An agent sees and changes only their own models, and a merchandiser sees no rates. Of the breaks, an agent sees only the times of those in their model's paid time.
8. An outfit or a break gets `no_room` only if it fits nowhere in the day's order of shots and breaks, or, for an outfit, the day has 200 shots.
9. No settled day gets cheaper by swapping two shots, or by moving one shot, one break or one model's shots together, as README.md describes.
10. Every break is taken whole, within its range, free of the work that it stops. Nothing drops or shortens one to save money or make room.
11. Adding or moving a break loses no outfit, and keeps rules 1 and 3.
12. Changing an outfit's garments moves no shot or break, and alters no arrival or fee. If that would break rule 1, it gets 409 `garment_clash`, and nothing changes.
13. A call sheet stays as it was issued, names included, until the day is confirmed again.
14. Only whoever requested an outfit, or a producer, changes its garments, and nobody changes the rest of it.
15. A plan moves a booked shot only to make room or to lower the cost, and reports no saving twice.

## Other rules
- An outfit has one model, whom the merchandiser names. A picture of two models together can't be booked.
- There is one shoot a day, with one set. Dressing rooms and steamers never run out.
- Dressing for a model's first shot isn't paid. Pay runs from the start of that shot to the end of their last, and they arrive earlier to dress.
- Each model's fee for the day is rounded to the nearest cent, with a half going to the model, and the day's cost is the sum of those fees.
- A garment is steamed between any two outfits of a day, even if the same model wears it again. Taking it off has no time of its own, so its steaming time has to cover that.
- Steaming between two days is left to the night, and no gap is required between shoots.
- A confirmed day can change until it opens, and is then confirmed again. Nothing is owed to a model who is dropped from it.
- A day begins when its shoot opens. From then on its hours, its breaks, its plan and its models' availability can't change, and it can't be confirmed. An outfit that wasn't shot can still be taken off, and a draft canceled, so that the outfits can be booked again.
- A day that changes keeps its last call sheet, and agents go on seeing that, until it's confirmed again. Confirming an unchanged day makes no new revision, unless one of its models has another name than on the sheet, and a draft with no shots can't be confirmed, even if it has breaks.
- A new confirmation may make an arrival later, and that time then binds. It still binds if the model is dropped and booked again on that day.
- A day on which arrivals were confirmed can't be canceled. Take its outfits off and confirm it again, and each agent sees a `call` of null.
- When a model's availability shrinks, their shots that no longer fit go back to waiting, even on a confirmed day. The reply lists them as `released_outfits`. Taking a shot off moves no other, and no break.
- Windows that touch or overlap are joined. A shot and its dressing fit in one window, and all the time between a model's shots is paid, even a break or a gap in their availability.
- Nobody dresses before the studio opens. Its hours can't shrink past a booked shot or a break's range, run past midnight, or include the hour in which the clocks change. Hours that shut out both a shot and a range get `shots_outside`.
- A model keeps the rate at which they were booked for a day, for as long as they have a shot on it.
- A garment's steaming time can't change while it's booked on a day that hasn't begun. It's steamed only if it's worn again that day, and it begins and ends the day on the rail.
- A garment's code has only capital letters, digits and hyphens. Garments and models are never removed.
- A change of garments is refused for the first of these that applies: 400, 404, `not_yours`, `begun` and `garment_clash`. So the list that an outfit already has can get `begun` too. An outfit that isn't booked can be changed even after its launch.
- The same garments in another order make a confirmed day `changed`. So does a garment that was dropped, and is put back with another steaming time than it was confirmed with.
- A booked outfit is never pushed out by a more urgent one, even if the same plan booked it.
- An outfit that needs a shift pushes later shots back or pulls earlier ones forward, and those that the same plan has just booked give way first. A shift is passed over if another moves no booked shot or break further, and one less. Of the rest it takes the cheapest, and then the one with the fewest minutes moved.
- A cheaper day also puts back models and breaks that have taken each other's times on the set, if that costs no more. Those that block each other only through a garment or dressing stay moved. On a day that had no shots, a plan may move any break within its range.
- A plan doesn't keep room for later outfits by giving an earlier one a dearer time, or by moving a booked shot for it. So a day that's planned in stages may hold fewer outfits than one that's planned at once.
- Closing a gap or postponing a shot is adopted only if it's cheaper, and counts in `saved_cents` with 0 `exchanges`. Moving all of a model's shots is one exchange, unless it keeps the order, and so only postpones them.
- A plan's search for exchanges has a fixed effort, which only a large day uses up. If it has changed nothing by then, the day is settled unless one exchange or one model's move would make it cheaper. A very large day needn't search for longer, though that might save a little.
- A break that has to shift others takes the cheapest place. Among equals it takes the one whose last shot ends soonest, and then the first. The whole day is timed afresh, so the next plan may find a saving.
- A break may fall before the first shot or after the last, if its range allows. It isn't tied to any outfit.
- Two breaks may have the same name. One that's deleted and added again has a new id, so a confirmed day stays `changed`.
- A request about a break is refused for the first of these that applies: 400, 404, `begun`, `break_outside`, `too_many_breaks` and `no_room`.
- A draft that's never confirmed keeps its outfits from later plans, until they're taken off or it's canceled. An outfit that's taken off a confirmed day and confirmed on another is on both call sheets, until the first is confirmed again.
- A model's new agent sees her confirmed calls, with the fees that the old one agreed.
- A plan whose reasons for leaving outfits out went out of date gets 409 `changed_meanwhile`, even if an agent's or a merchandiser's edits cause that repeatedly.
- Nobody is shown what's private to others. What they can guess from a shared day, by their call times, the `revision` or which outfits are booked, is accepted.
- A producer can't disable their own account, and a disabled account stays disabled.
- The limits are 200 shots and 6 breaks a day, 12 garments an outfit, 24 windows a day and 10,000 days of availability for a model, 10,000 outfits yet to launch, 100,000 each of garments, models and shoots, and a rate of 10 million euros an hour. A body may have 64 KiB, so a producer can choose about 1,800 outfits for one plan.
