# Reviews

## 2027-01-07, at 5715469

One bug, which is about speed. I found no wrong sum, lost write, panic or way past a role.

### What I tried
All of it was on the built program, with Postgres 15.
- The sums in the price ticket's cases, odd prices, amounts, dates, ids, filters and text, serial numbers such as `NULL` and `-`, wrong roles, a revoked token, and retries with an `Idempotency-Key`.
- About 8,000 random steps by six callers at once through two copies, one of which was killed four times. They mixed failures, verdicts, receipts, voids, prices, sizes and corrected replacements. Afterward `/owed`, each claim, each batch's count and every receipt that had got a 201 agreed.
- The largest purchases, boxes, verdict lists, receipts and voids, on databases with several kinds of history, and reads over 210,000 claims.
- I didn't try an upgrade from an older release.

### Bug 1. After many small voids, a large void takes up to a minute, and other people's writes fail
**Input,** on a new database, with a contract of 24 months, 5% and 6.25 labor:
1. For each of 60 confirmed faults, record a receipt that credits just that meter, and void it.
2. Batch A has 10,000 meters at 400.00, and all are confirmed faults. Record one receipt that credits them all and pays their labor, for 4,062,500.00. That's case 8 of the ticket for receipts.
3. Wait two minutes, so that Postgres has gathered its statistics, as it does by default.
4. Void that receipt.

For the longest receipt, add 10,000 replacements for a second batch's meters to step 2. For a busy server, have one caller log and delete a failure each second during step 4, while another takes one meter from its purchase to its credit. To save time, I inserted these failures by SQL, as test/largest.py does.

**The right answer:** case 8 and README.md give the first void under 10 seconds. NOTES.md says that other people's writes "may wait a few seconds" for a receipt of any size. It only allows a 503 when several long writes come at once, and says that one saves nothing.

**What it did:**

| Receipt | Earlier voids | Others writing | The void took | The others |
|-|-|-|-|-|
| 20,000 lines | 30 of two lines, or 12 of five | no | 2 to 3 s | |
| 20,000 lines | 60 of one line | no | **19 s** | |
| 20,000 lines | 60 of one line | yes | **21 s** | waited 18 s |
| 30,000 lines | 1 of one line | no | 5 s | |
| 30,000 lines | 60 of one line | no | **66 s** | |
| 30,000 lines | 60 of one line | yes | **62 s and 71 s** | **got a 503 after 31 s** |

That 503 came for a failure, a purchase and a credit, and said "it may have been done, so check before you try again". The void itself was saved each time, and put back the right sum. No price has to be corrected for this. It also happened when only one in five of 300 earlier one-line receipts had been voided.

### For the owner to decide
NOTES.md or README.md names each of these, so they aren't counted as bugs. I saw each one, and each can cost money.
1. **A void brings back a price that has been corrected.** This is the open question in NOTES.md, and I'd settle it first. Replace a meter by a receipt at 400.00, correct the price to 40.00, and void the receipt. `/owed` bills 400.00, and a credit note for 40.00 gets `wrong_amount`, which is just what the ticket complains of. Sending 40.00 again gets 200 and mends nothing. It can also bill too little: a credit at 4.00, corrected to 40.00 and voided, is owed at 4.00. `/owed` shows no sign of it, and no filter finds the claims with a `held_price`. Setting another price and then the right one clears it.
2. **A mistyped failure date is final once the factory has answered for any meter in its box.** A failure on 2024-03-01 that was logged as 2025-03-01 ends as `expired`. The claim can't be deleted or logged again, and the box can't be deleted, so the meter is lost unless its batch proves faulty. A purchase's date is as final, once such a claim is for one of its meters.
3. **One replacement's claim can make a whole receipt final.** A receipt credits the wrong meter, and also replaces another. Once the factory has answered for that replacement, even with a rejection, the void gets `in_use` for good, so the wrong credit stays.
4. **A mistyped batch size can shut out a failure in warranty.** A meter was rejected in warranty, and then confirmed for a late failure, in a batch that's only faulty because its size is too small. The factory's confirmation of the first failure gets `already_claimed`. Once the size is corrected, nothing is owed for the meter, and nothing prompts the factory to confirm it again.
5. **An admin can act as the factory.** An admin can issue a new token for the factory's account, and confirm faults with it. Nothing in the API tells those verdicts from the factory's own.
