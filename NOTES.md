# Notes

## Open questions for the owner
None.

## Rules that must always hold
1. Void receipts aside, a failed meter has one replacement or one credit, and labor once at most, even when requests come at the same moment. It counts once toward its batch, however many of its failures the factory confirms.
2. A replacement's warranty ends on the same day as that of the meter it replaces, however many replacements back the purchase was, and even if it has been corrected.
3. Only faults that the factory has confirmed count toward a batch's threshold, and each serial number counts once.
4. The factory owes nothing for a fault that it hasn't confirmed, and nothing for a meter that failed out of warranty unless its batch is faulty.
5. A batch that's past its threshold is faulty. While it's faulty, each of its meters with a confirmed fault earns labor, and none of its claims is expired.
6. What the factory owes stays on the list until stores record that it has arrived, or a corrected size shows that its batch isn't faulty. If its receipt is voided, it's owed again.
7. Only technicians log failures or correct their dates, only the factory gives verdicts, and only stores record what was sent and received, or void a receipt.
8. A batch stays faulty while anything that only a faulty batch earns is recorded and not void, even if that and a new size come at the same moment.
9. A receipt's amount is the sum of its lines, and voiding it puts back on `/owed` the same meters and labor, at today's prices. No correction of a price or a labor cost changes its amount or a line's, even if it's void.
10. Only an admin can correct a price or a labor cost.
11. Correcting a price changes no claim's status, no warranty and no labor. Correcting a labor cost changes no status, and labor that's paid stays paid.
12. Whatever was corrected or voided, and in whichever order, a meter that's owed is worth its purchase's price, and labor that's owed its contract's cost, as last corrected.
13. Only an expired claim's date can be corrected. Its coverage follows the new date, the old one stays on record, and its verdict, its box and its batch's count stay as they are.
14. Whatever was recorded and voided earlier, one receipt of any size is recorded or voided without making other people's writes fail.

## Other rules
- There's one factory and one currency. Every factory account sees, and may judge, every box.
- The original purchase is the company's, from the factory.
- A claim expires if the meter failed after its warranty ended. There's no deadline for logging a failure or for sending the meter back, and a faulty batch revives a claim however late the failure was.
- The months at the factory aren't added back to a warranty, so a replacement may arrive with none left.
- A warranty runs through the same day of the month as the purchase, or the month's last day if it's shorter. Coverage goes by the day of the failure. Days are in UTC, which is Ghana's time.
- A batch's rate is its confirmed faults over the `size` that an admin gave it, which counts replacements made in that batch too. Confirmed faults from after the warranty count. A rate exactly at the threshold isn't past it. The rate that's shown is rounded up.
- A batch can't have more meters registered than its size. An admin may correct the size.
- Each size that's accepted, even the same one, judges the batch afresh, and nothing else can end its being faulty. If it isn't past its threshold, `faulty_since` goes, its revived claims are `expired` again and its labor isn't owed. It can become faulty again, with a new `faulty_since`.
- Once stores have recorded labor for any of a batch's claims, or a replacement or credit for a revived one, the factory has accepted that it's faulty. It then stays so at any size. A void receipt doesn't count, but voiding it leaves the batch faulty until a size judges it afresh.
- A replacement is a serial number that no meter has. If it fails, it counts toward the batch it was made in, and that batch's contract sets its threshold and labor.
- Labor is a flat amount for each confirmed fault, and is paid apart from the replacement or credit. It's owed even for a claim that was settled before its batch proved faulty.
- A credit is the whole price of the original purchase, as last corrected, even for a replacement that failed. Credits and labor can't be recorded in part.
- An admin can correct a purchase's price, up or down, any number of times. The claims for its meters and their replacements all show the new one, and those that are owed are worth it. At a price of 0 they're still owed. No difference is owed for a meter that has been replaced or credited. Sending the price that it already has changes nothing.
- An admin can correct a contract's labor cost in the same way. Every claim in its batches shows the new one, and no difference is owed for labor that's paid. While it's 0, no labor is owed or can be recorded, and raising it makes all that's unpaid in a faulty batch owed.
- A failure after the warranty is logged and shipped like any other. It shows as `expired` once the factory confirms it.
- A new failure date is refused for the first of these that applies: the claim isn't `expired`, even if it's only revived (`not_expired`); or the date is before the meter was received, before one of its earlier claims was shipped, or after this one was (`bad_date`). The meter's later claims don't limit it. Sending the date that an expired claim already has changes nothing. A date in warranty makes the claim `owed`, so that date is final, and the claim can no longer be superseded.
- A faulty batch doesn't revive a rejected or a superseded claim.
- A meter can be logged again only if all of its claims were rejected, and for a failure on or after the day it was last shipped.
- The factory may change a rejection to a confirmation, unless the meter has another claim that's open or confirmed. The one exception is a failure in warranty whose meter's confirmed claim is `expired`. The earlier claim then becomes `owed`, and the later one `superseded`.
- A list of verdicts goes by the claims as they were before it, so it can supersede a claim and make its batch faulty. A revived claim isn't `expired`, so it can't be superseded. If a corrected size expires it again, the factory has to send the earlier confirmation again.
- A superseded claim stays so for good. It owes nothing, earns no labor and adds no fault to its batch. It still counts as confirmed if the factory sends a verdict for it.
- A verdict that's sent again changes nothing, not even its note.
- A contract's name, months and threshold are final, and so is a confirmation, except that it can be superseded. A purchase's date and batch can't be corrected.
- A credit, a labor payment or a replacement is only undone by voiding its receipt. What the single routes record belongs to no receipt, even with the same reference, so it's final, except for a replacement's serial number and batch.
- Stores can correct a replacement's serial number and batch until it has a claim, even a rejected one. They send both, whichever is wrong. The claim keeps its day and its recorder, and the wrong serial number becomes unknown, is free to use and gives up its place in its batch.
- A correction is refused for the first of these that applies: the claim isn't `replaced`, the recorded replacement has a claim, the batch is unknown, the serial number is another meter's, or the meter would move to a full batch. Sending the values that it already has is accepted, and changes nothing.
- A receipt is saved whole or not at all, and may mix boxes, batches and contracts. Each line does what its single route does, for the meter's confirmed claim that isn't superseded. It goes by the records as they were before the receipt.
- A receipt is refused for the first of these that applies: it has no lines, is dated after today, repeats a serial number within a list, or both credits and replaces a meter (400); a receipt that isn't void has its reference (`reference_taken`); a line fails; or its amount isn't the sum of its credits and labor (`wrong_amount`, even if it's negative).
- In `replacements`, a repeat is a failed meter or a new one that's named twice as such. A new serial number that's also a failed one fails as a line, since that meter is either registered or unknown.
- A line that fails has its failed serial number in `field`, whatever is wrong with it. An unknown meter gets 404, one with no confirmed claim gets `not_confirmed`, even for labor, and the rest get their single route's answer. The first is named, going through `credits`, `labor` and `replacements` in turn, so `batch_full` names the first new meter's line that doesn't fit.
- References are compared exactly, so `CN-1` and `cn-1` are two.
- Voiding a receipt frees its reference, and what it settled can be settled again in any way. Its claims keep their `corrections`, and whatever was recorded apart from it. Its replacements become unknown and free to use, and give up their places in their batches. It's refused while one of them has a claim, even a rejected one.
- A void receipt stays readable for good, with the lines that it had when it was voided. Voiding it again changes nothing, not even its reason. A reason can't be just spaces.
- A mistake can be deleted while nothing depends on it: a claim that isn't in a box, a box with no verdicts, a purchase with no claims, and a batch with no meters.
- No date is after today. A purchase is from 1970 on, a failure isn't before the meter was received, a box isn't shipped before its failures, and nothing arrives for a claim before its box was shipped.
- Serial numbers, batch codes and box labels have 1 to 64 capital letters, digits, `-` or `_`. Any other spelling is refused.
- An account has one role for good, and an admin can't do another role's job. Every account, even the factory's, can read everything but the accounts.
- Admins are trusted. One can issue a new token for any account, even the factory's, and what's done with it is recorded as that account's. Tokens that an admin issued outlast their own.
- A write of up to 10,000 meters, or a receipt of any size, is saved while other people work. Their writes may wait a few seconds for it. Such writes take turns, so on a busy server one that follows another may wait half a minute. If several that long come at once, some may get a 503, which saves nothing and can be sent again.
- A write that's already under way may still be saved after its token is revoked.
- A request lists up to 10,000 meters in 2 MB, and a receipt has three such lists in 5 MB. A price or a labor cost is from 0 to 1,000,000, with two decimal places. A receipt's amount may be more. A warranty is 1 to 600 months, and a batch has up to 100 million meters.
