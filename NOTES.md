# Notes

## Open questions about the spec
- **Can an outfit have several models?** Here it has one, whom the merchandiser names. A picture of two models together can't be booked.
- **How many sets are there?** Here there is one shoot a day, with one set, so one shot at a time. Dressing rooms and steamers never run out.
- **Is dressing for the first shot paid?** Here it isn't: pay runs from the start of a model's first shot to the end of their last, and they arrive earlier to dress.
- **How is pay rounded?** Here each model's fee for the day is rounded to the nearest cent, with a half going to the model, and the day's cost is the sum of those fees.
- **Is a garment steamed if the same model wears it again?** Here it is, between any two outfits. Taking it off has no time of its own, so its steaming time has to cover that.
- **Can a confirmed day change?** Here it can until it opens, and is then confirmed again. Nothing is owed to a model who is dropped from it.

## Rules that must always hold
1. A sample garment is never needed by two models at once, including while they dress, and there is time to steam it between outfits.
2. A reordering is adopted only if it lowers the cost in whole cents, and it never loses or adds an outfit.
3. Once arrival times are confirmed, nobody is asked to come earlier.
4. The day can be worked: one shot at a time, with time to dress, within the studio's hours and the model's availability.
5. A model is paid from their first shot to their last, once, to the nearest cent.
6. An outfit is booked at most once, on a day before its launch.
7. An agent sees and changes only their own models.
