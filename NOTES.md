# Notes

## Rules that must always hold
1. Void receipts aside, a failed meter has one replacement or one credit, and labor once at most, even when requests come at the same moment.
2. A replacement's warranty ends on the same day as that of the meter it replaces, however many replacements back the purchase was, and even if it has been corrected.
3. Only faults that the factory has confirmed count toward a batch's threshold. Each serial number counts once, however many of its failures are confirmed.
4. The factory owes nothing for a fault that it hasn't confirmed, and nothing for a meter that failed out of warranty unless its batch is faulty.
5. A batch that's past its threshold is faulty. While it's faulty, each of its meters with a confirmed fault earns labor, and none of its claims is expired.
6. Only a size can end a batch's being faulty, and not while anything that only a faulty batch earns is recorded and not void, even if the two come at the same moment.
   - That means labor for any of its claims, or a replacement or credit for a revived one. Voiding those leaves the batch faulty until its next size.
   - Each size that's accepted, even the same one, judges the batch afresh. If it's no longer faulty, `faulty_since` goes, its revived claims are `expired` again and its labor isn't owed. It can become faulty again, with a new `faulty_since`.
7. What the factory owes stays on the list until stores record that it has arrived, or a corrected size shows that its batch isn't faulty. Voiding a receipt puts the same meters and labor back.
8. A receipt is saved whole or not at all, and its amount is the sum of its lines.
9. Whatever was corrected or voided, and in whichever order, a meter that's owed is worth its purchase's price, and labor that's owed its contract's cost, as last corrected.
   - Either can be corrected up or down, any number of times. Sending the one that it already has changes nothing.
   - A correction changes no status or warranty, and no amount of a receipt or its lines, even if that's void. A price changes no labor. What has been replaced, credited or paid stays so, and no difference is owed for it.
   - At a price of 0, a meter is still owed. While a labor cost is 0, no labor is owed or can be recorded, and raising it makes all that's unpaid in a faulty batch owed.
10. Only an expired claim's date can be corrected. Its coverage follows the new date, the old one stays on record, and its verdict, its box and its batch's count stay as they are.
11. Only technicians log failures or correct their dates, and only the factory gives verdicts. Only stores record what was sent and received, or void a receipt. Only an admin corrects a size, a price or a labor cost, and an admin can't do another role's job.
12. Whatever was recorded and voided earlier, one receipt of any size is recorded or voided without making other people's writes fail.

## Other rules

### Warranties and batches
- There's one factory and one currency. The original purchase is the company's, from the factory.
- A warranty runs through the same day of the month as the purchase, or the month's last day if it's shorter. The months at the factory aren't added back, so a replacement may arrive with none left.
- Coverage goes by the day of the failure, and there's no deadline for logging it or for sending the meter back. A failure after the warranty is logged and shipped like any other, and shows as `expired` once the factory confirms it.
- A faulty batch revives an expired claim however late the failure was, but not a rejected or a superseded one.
- A batch's rate is its confirmed faults, even those from after the warranty, over the `size` that an admin gave it. A rate exactly at the threshold isn't past it. The rate that's shown is rounded up.
- A batch can't have more meters registered than its size, which counts the replacements that were made in it too.

### Failures and verdicts
- A meter can be logged again only if all of its claims were rejected, and for a failure on or after the day it was last shipped.
- A verdict that's sent again changes nothing, not even its note. A confirmation is final, except that it can be superseded.
- The factory may change a rejection to a confirmation, unless the meter has another claim that's open or confirmed. The one exception is a failure in warranty whose meter's confirmed claim is `expired`, which it then supersedes.
- A list of verdicts goes by the claims as they were before it, so it can supersede a claim and make its batch faulty. A revived claim isn't `expired`, so it can't be superseded. If a corrected size expires it again, the factory has to send the earlier confirmation again.
- A superseded claim stays so for good. It owes nothing, earns no labor and adds no fault to its batch. It still counts as confirmed if the factory sends a verdict for it.

### Replacements, credits and labor
- A replacement is a serial number that no meter has. If it fails, it counts toward the batch it was made in, and that batch's contract sets its threshold and labor.
- A credit is the whole price of the original purchase, even for a replacement that failed. Credits and labor can't be recorded in part.
- Labor is a flat amount for each confirmed fault, and is paid apart from the replacement or credit. It's owed even for a claim that was settled before its batch proved faulty.

### Receipts
- A receipt may mix boxes, batches and contracts. Each line does what its single route does, for the meter's confirmed claim that isn't superseded. It goes by the records as they were before the receipt.
- A receipt is refused for the first of these that applies: it has no lines, is dated after today, repeats a serial number within a list, or both credits and replaces a meter (400); a receipt that isn't void has its reference (`reference_taken`); a line fails; or its amount isn't the sum of its credits and labor (`wrong_amount`, even if it's negative).
- In `replacements`, a repeat is a failed meter or a new one that's named twice as such. A new serial number that's also a failed one fails as a line, since that meter is either registered or unknown.
- A line that fails has its failed serial number in `field`, whatever is wrong with it. An unknown meter gets 404, one with no confirmed claim gets `not_confirmed`, even for labor, and the rest get their single route's status and code. The first is named, going through `credits`, `labor` and `replacements` in turn, so `batch_full` names the first new meter's line that doesn't fit.
- References are compared exactly, so `CN-1` and `cn-1` are two.
- Voiding a receipt frees its reference, and what it settled can be settled again in any way. Its claims keep their `corrections`, and whatever was recorded apart from it. Its replacements become unknown and free to use, and give up their places in their batches. It's refused while one of them has a claim, even a rejected one.
- A void receipt stays readable for good, with the lines that it had when it was voided. Voiding it again changes nothing, not even its reason. A reason can't be just spaces.

### Putting mistakes right
- A mistake can be deleted while nothing depends on it: a claim that isn't in a box, a box with no verdicts, a purchase with no claims, and a batch with no meters.
- A contract's name, months and threshold can't be corrected, and nor can a purchase's date, batch or serial numbers.
- A credit, a labor payment or a replacement is only undone by voiding its receipt. What the single routes record belongs to no receipt, even with the same reference, so it's final, except for a replacement's serial number and batch.
- Stores can correct a replacement's serial number and batch until it has a claim, even a rejected one. They send both, whichever is wrong. The claim keeps its day and its recorder, and the wrong serial number becomes unknown, is free to use and gives up its place in its batch.
- That correction is refused for the first of these that applies: the claim isn't `replaced`, the recorded replacement has a claim, the batch is unknown, the serial number is another meter's, or the meter would move to a full batch. Sending the values that it already has is accepted, and changes nothing.
- A new failure date is refused for the first of these that applies: the claim isn't `expired`, even if it's only revived (`not_expired`); or the date is before the meter was received, before one of its earlier claims was shipped, or after this one was (`bad_date`). The meter's later claims don't limit it. Sending the date that an expired claim already has changes nothing. A date in warranty makes the claim `owed`, so that date is final, and the claim can no longer be superseded.

### Accounts
- An account has one role for good. Every account, even the factory's, can read everything but the accounts, and every factory account may judge every box.
- Admins are trusted. One can issue a new token for any account, even the factory's, and what's done with it is recorded as that account's. Tokens that an admin issued outlast their own.
- A write that's already under way may still be saved after its token is revoked.

### Limits on a request
- Days are in UTC, which is Ghana's time, and no date is after today. A purchase is from 1970 on, a failure isn't before the meter was received, a box isn't shipped before its failures, and nothing arrives for a claim before its box was shipped.
- Serial numbers, batch codes and box labels have 1 to 64 capital letters, digits, `-` or `_`. Any other spelling is refused.
- A request lists up to 10,000 meters in 2 MB, and a receipt has three such lists in 5 MB. A price or a labor cost is from 0 to 1,000,000, with two decimal places. A receipt's amount may be more. A warranty is 1 to 600 months, and a batch has up to 100 million meters.
- Other people's writes may wait a few seconds for one that long, which is still saved while they work. Long writes take turns, so on a busy server one that follows another may wait half a minute. If several come at once, some may get a 503, which saves nothing and can be sent again.
