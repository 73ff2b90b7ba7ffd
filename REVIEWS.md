# Reviews

## 2027-01-08, at b71a815

Three bugs were found. None breaks the three rules in SPEC.md.

### What was tried
All of it ran against the built server.
- About 10,000 drawn days of 30 steps each: plans, changes of garments, breaks, confirmations, shots taken off, and new hours, availability, rates and steaming times. A separate model checked clashes, fees, arrivals, movements, `status`, `left_out` and the rules for a settled day, and found no fault.
- Eight large days, with up to 10,000 outfits, 3,000 models and 24 windows each. The slowest plan took 4.7 s.
- Strangers and other roles, retries, racing changes of garments, plans that race edits or each other, two producers who disable each other, and a shoot as it opens.
- A kill while busy, data from before breaks, a data file cut short, 100,000 garments, and odd names, dates, times and cursors.

### Bugs, worst first
Each case starts afresh. The studio is open 09:00–18:00, and every model costs 12,000 cents an hour. Outfits take 10 minutes to dress and 15 to shoot, only COAT is steamed, and a plan is asked with `{}`.

**1. Booking an outfit postpones another model's confirmed shot by eight hours, for nothing.**
- Input: Ada is free all day, and has an outfit of COAT. Plan and confirm, and her shot is at 09:10. Bea is free 17:35–18:00. Request an outfit of JACKET for her, and plan.
- Right: Ada stays at 09:10, and Bea is at 17:45, for 6,000 cents. NOTES.md says that postponing a shot is adopted only if it's cheaper, and Bea fits with nothing moved.
- Seen: Ada is moved to 17:30, for the same 6,000 cents. Confirming changes her arrival from 09:00 to 17:20, which binds for good. An outfit of HAT for Ada then gets `no_room`, though she and the studio are free from 09:00 to 17:20. Without that second confirmation, it's booked.

**2. A plan reports a saving that an earlier plan had already made.**
- Input: Ada is free 09:00–09:25 and 15:00–16:00, and has two outfits of HAT. The plan has them at 15:10 and 15:35, for 8,000 cents, and saves 67,000. Bea is free 17:00–18:00. Request an outfit of JACKET for her and plan, and then do both again.
- Right: `saved_cents` is 0 in both later plans. README.md says that it adds up the reorderings that the request adopted, and these only add Bea at 17:10 and 17:35. No booked shot moves, and no fee falls.
- Seen: each says `saved_cents: 67000`, while the cost goes from 8,000 to 11,000 to 16,000. So the one saving is reported three times.

**3. An issued call sheet changes without being confirmed again.**
- Input: Ada has one outfit. Plan and confirm. Take the outfit off the shoot, and have its merchandiser withdraw it. Rename Ada to Carla, by `PUT /models/:id`. Get the call sheet.
- Right: the sheet as it was issued, apart from its `status`. That's rule 13 in NOTES.md, and the ticket's second rule.
- Seen: at the same `revision` and `confirmed_at`, the shot has no `name`, and the call is for Carla. The outfit has been withdrawn, so its name can't be looked up either. The agent's list of calls has the new name too, and after the renaming alone the day is still `confirmed`. Times, garments and fees stay.

### For the owner to decide
README.md or NOTES.md allows each of these, but it could hurt a user. Each was tried.
- **A break can multiply the cost without need.** After Bea's first outfit in bug 2, add a break of 10 minutes within 17:00–17:10. Only Bea has to shift, but Ada's first shot also goes back to 09:10, and the cost goes from 11,000 to 78,000 cents. Another plan undoes that, but nothing in the reply says to plan before confirming.
- **A late change can't reach the call sheet.** A merchandiser changed COAT to HAT under two minutes before a confirmed shoot opened, and a plan booked Bea. Confirming after the opening gets `begun`, so the only movements are still COAT's, and Bea has a shot and no call. Likewise, an agent who clears a model's availability still sees her call and fee until the day is confirmed again.
- **Two neighboring shots can't trade garments.** With Ada in COAT at 09:10 and Bea in JACKET at 09:25, either half of the trade gets `garment_clash`, though the whole would have no clash. This bears on the open question in NOTES.md.
- **A confirmed fee can be cut.** Lower Ada's rate to 4,000, take her only shot off, plan and confirm. She has the same times for 1,000 cents, and not 3,000.
- **An outfit can miss its launch for one that could wait.** One that launches the day after the shoot gets `no_room`, while one that launches in 2090 keeps the model's only slot.
- **A garment can get no steaming between two days.** One that needs 120 minutes is worn until 24:00, and put on by another model at 00:00. The owner has accepted this before.
