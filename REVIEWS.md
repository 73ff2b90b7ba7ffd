# Reviews

Bugs 1 to 5 have been fixed since. On all nine points that were left to the owner, the behavior stands.

## 2027-01-08, at b71a815

Three bugs were found. None breaks the three rules in SPEC.md.

### What was tried
All of it ran against the built server.
- About 10,000 drawn days of 30 steps each: plans, changes of garments, breaks, confirmations, shots taken off, and new hours, availability, rates and steaming times. A separate model checked clashes, fees, arrivals, movements, `status`, `left_out` and the rules for a settled day, and found no fault.
- Eight large days, with up to 10,000 outfits, 3,000 models and 24 windows each. The slowest plan took 4.7 s.
- Strangers and other roles, retries, racing changes of garments, plans that race edits or each other, two producers who disable each other, and a shoot as it opens.
- A kill while busy, data from before breaks, a data file cut short, 100,000 garments, and odd names, dates, times and cursors.

### Bugs, worst first
Each case starts afresh. The studio is open 09:00–18:00, and every model costs 12,000 cents an hour. Outfits take 10 minutes to dress and 15 to shoot, only COAT is steamed, and a plan is asked with `{}`.

**1. Booking an outfit postpones another model's confirmed shot by eight hours, for nothing.**
- Input: Ada is free all day, and has an outfit of COAT. Plan and confirm, and her shot is at 09:10. Bea is free 17:35–18:00. Request an outfit of JACKET for her, and plan.
- Right: Ada stays at 09:10, and Bea is at 17:45, for 6,000 cents. NOTES.md says that postponing a shot is adopted only if it's cheaper, and Bea fits with nothing moved.
- Seen: Ada is moved to 17:30, for the same 6,000 cents. Confirming changes her arrival from 09:00 to 17:20, which binds for good. An outfit of HAT for Ada then gets `no_room`, though she and the studio are free from 09:00 to 17:20. Without that second confirmation, it's booked.

**2. A plan reports a saving that an earlier plan had already made.**
- Input: Ada is free 09:00–09:25 and 15:00–16:00, and has two outfits of HAT. The plan has them at 15:10 and 15:35, for 8,000 cents, and saves 67,000. Bea is free 17:00–18:00. Request an outfit of JACKET for her and plan, and then do both again.
- Right: `saved_cents` is 0 in both later plans. README.md says that it adds up the reorderings that the request adopted, and these only add Bea at 17:10 and 17:35. No booked shot moves, and no fee falls.
- Seen: each says `saved_cents: 67000`, while the cost goes from 8,000 to 11,000 to 16,000. So the one saving is reported three times.

**3. An issued call sheet changes without being confirmed again.**
- Input: Ada has one outfit. Plan and confirm. Take the outfit off the shoot, and have its merchandiser withdraw it. Rename Ada to Carla, by `PUT /models/:id`. Get the call sheet.
- Right: the sheet as it was issued, apart from its `status`. That's rule 13 in NOTES.md, and the ticket's second rule.
- Seen: at the same `revision` and `confirmed_at`, the shot has no `name`, and the call is for Carla. The outfit has been withdrawn, so its name can't be looked up either. The agent's list of calls has the new name too, and after the renaming alone the day is still `confirmed`. Times, garments and fees stay.

### For the owner to decide
README.md or NOTES.md allows each of these, but it could hurt a user. Each was tried.
- **A break can multiply the cost without need.** After Bea's first outfit in bug 2, add a break of 10 minutes within 17:00–17:10. Only Bea has to shift, but Ada's first shot also goes back to 09:10, and the cost goes from 11,000 to 78,000 cents. Another plan undoes that, but nothing in the reply says to plan before confirming.
- **A late change can't reach the call sheet.** A merchandiser changed COAT to HAT under two minutes before a confirmed shoot opened, and a plan booked Bea. Confirming after the opening gets `begun`, so the only movements are still COAT's, and Bea has a shot and no call. Likewise, an agent who clears a model's availability still sees her call and fee until the day is confirmed again.
- **Two neighboring shots can't trade garments.** With Ada in COAT at 09:10 and Bea in JACKET at 09:25, either half of the trade gets `garment_clash`, though the whole would have no clash. This bears on the open question in NOTES.md.
- **A confirmed fee can be cut.** Lower Ada's rate to 4,000, take her only shot off, plan and confirm. She has the same times for 1,000 cents, and not 3,000.
- **An outfit can miss its launch for one that could wait.** One that launches the day after the shoot gets `no_room`, while one that launches in 2090 keeps the model's only slot.
- **A garment can get no steaming between two days.** One that needs 120 minutes is worn until 24:00, and put on by another model at 00:00. The owner has accepted this before.

## 2027-01-08, at 7d2c021, a second review

Two more bugs were found, and each overpays a model on a day that's called settled. They're numbered on from the three above, which are still open.

### What was tried
All of it ran against the built server. Only the first two found a fault.
- 16,000 drawn days that gain one outfit at a time. Each plan was compared with putting the outfit in a free slot and moving nothing, and 86 were dearer than that.
- About 3,800 settled days, each compared with every swap and every move of one shot that has nobody arrive earlier. That was cheaper on 87 of 3,000 small days, and on 14 of about 830 days of 24 outfits, there by up to 3,000 cents.
- 1,500 days of extremes: no dressing, 1-minute shots, a day's steaming, rates from 0 to the limit, and hours that begin or end at midnight. A separate model checked where a new break goes, its cost, and `no_room`.
- Six large days meant to slow the search, planned until they settled. That took up to 10 plans, and the slowest took 6.9 s. Also 12 days of 200 outfits planned at once, among other requests, and SIGTERM during a plan, with a retry.
- Odd account names and passwords, a change of password, logging out, a disabled first producer across a restart, and a model who changes agent.
- Misspelled, repeated and null fields, one idempotency key for two requests, the days on which the clocks change, and every list paged through 1,500 confirmed shoots.
- Two servers on one folder, a folder behind a link, data moved, replaced or deleted while in use, and a data file that can't grow.

### Bugs, worst first
Each case starts afresh. The studio is open 09:00–18:00, and every model costs 12,000 cents an hour. Outfits take 10 minutes to dress and 15 to shoot, and a plan is asked with `{}`. COAT is steamed for 30 minutes, and nothing else is steamed.

**4. Booking one more outfit reorders the day into one that costs 24,000 cents more than it need, and reports a saving.**
- Input: Ada is free 09:00–10:00, 12:00–13:00 and 16:00–18:00. Bea is free 09:00–11:00 and 14:00–17:00, and Cleo 10:00–17:00. Request three outfits of HAT for Ada, then two of JACKET for Bea, and one of SKIRT for Cleo. The plan has Bea at 09:10 and 09:35, Cleo at 15:55, and Ada at 16:10, 16:35 and 17:00, for 24,000 cents. Request another outfit of HAT for Ada, and plan.
- Right: at most 29,000 cents, since the new shot fits at 17:25 with nothing moved. SPEC.md adopts a reordering only if it lowers the cost. The program gives just that day if the first plan was confirmed.
- Seen: Ada is at 09:20, 09:45, 12:10 and 12:35, Cleo at 13:55, and Bea at 14:10 and 14:35, for 53,000 cents. The reply has `exchanges: 3`, `saved_cents: 43000` and `is_settled: true`. Unlike in bugs 1 and 2, money is lost, and planning again doesn't get it back. Take the new outfit off, withdraw it and plan, and the first six outfits settle at 48,000 cents, twice what they cost before.

**5. A day is called settled, though swapping two neighboring shots makes it cheaper.**
- Input: Ada is free 09:00–10:00 and 14:00–18:00. Request outfits of HAT, COAT and COAT for her, in that order, and plan.
- Right: COAT, HAT and COAT from 14:10, for 14,000 cents, so that HAT is shot while COAT is steamed. README.md allows that a cheaper day may exist, but it says that shots are swapped for as long as that lowers the cost. This takes one swap, and Ada arrives at the same time.
- Seen: HAT at 14:10, and COAT at 14:35 and 15:30, for 19,000 cents, with `is_settled: true`. Planning again changes nothing. If her unused morning hour is removed, the next plan makes the swap and saves 5,000.

### For the owner to decide
README.md or NOTES.md allows each of these, but it could hurt a user. Each was tried.
- **A draft that's never confirmed keeps its outfits.** Once it has opened, with nobody called, its outfit still shows that date as its `shoot`, just as if it had been shot. A later day's plan neither books it nor lists it in `left_out`, so it can miss its launch unnoticed, unless the producer takes it off or cancels the draft.
- **One outfit can be on two call sheets.** Take it off a confirmed day, and plan and confirm it on another. Until the first day is confirmed again, the agent sees a call and a fee on both, with no sign that one is out of date.
- **A model's new agent sees the fees that the old one agreed,** on days that were confirmed before she changed agent.
