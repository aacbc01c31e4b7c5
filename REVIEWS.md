# Reviews

Each says how things stood at its commit. Bugs 1 and 2, and gaps 1, 2 and 6, have since been mended,
apart from a purchase's date and a contract's months and threshold, which are still final.

## 2027-01-07, at 5715469

One bug, which is about speed. I found no wrong sum, lost write, panic or way past a role.

### What I tried
All of it was on the built program, with Postgres 15.
- The sums in the price ticket's cases, odd prices, amounts, dates, ids, filters and text, serial numbers such as `NULL` and `-`, wrong roles, a revoked token, and retries with an `Idempotency-Key`.
- About 8,000 random steps by six callers at once through two copies, one of which was killed four times. They mixed failures, verdicts, receipts, voids, prices, sizes and corrected replacements. Afterward `/owed`, each claim, each batch's count and every receipt that had got a 201 agreed.
- The largest purchases, boxes, verdict lists, receipts and voids, on databases with several kinds of history, and reads over 210,000 claims.
- I didn't try an upgrade from an older release.

### Bug 1. After many small voids, a large void takes up to a minute, and other people's writes fail
**Input,** on a new database, with a contract of 24 months, 5% and 6.25 labor:
1. For each of 60 confirmed faults, record a receipt that credits just that meter, and void it.
2. Batch A has 10,000 meters at 400.00, and all are confirmed faults. Record one receipt that credits them all and pays their labor, for 4,062,500.00. That's case 8 of the ticket for receipts.
3. Wait two minutes, so that Postgres has gathered its statistics, as it does by default.
4. Void that receipt.

For the longest receipt, add 10,000 replacements for a second batch's meters to step 2. For a busy server, have one caller log and delete a failure each second during step 4, while another takes one meter from its purchase to its credit. To save time, I inserted these failures by SQL, as test/largest.py does.

**The right answer:** case 8 and README.md give the first void under 10 seconds. NOTES.md says that other people's writes "may wait a few seconds" for a receipt of any size. It only allows a 503 when several long writes come at once, and says that one saves nothing.

**What it did:**

| Receipt | Earlier voids | Others writing | The void took | The others |
|-|-|-|-|-|
| 20,000 lines | 30 of two lines, or 12 of five | no | 2 to 3 s | |
| 20,000 lines | 60 of one line | no | **19 s** | |
| 20,000 lines | 60 of one line | yes | **21 s** | waited 18 s |
| 30,000 lines | 1 of one line | no | 5 s | |
| 30,000 lines | 60 of one line | no | **66 s** | |
| 30,000 lines | 60 of one line | yes | **62 s and 71 s** | **got a 503 after 31 s** |

That 503 came for a failure, a purchase and a credit, and said "it may have been done, so check before you try again". The void itself was saved each time, and put back the right sum. No price has to be corrected for this. It also happened when only one in five of 300 earlier one-line receipts had been voided.

### For the owner to decide
NOTES.md or README.md names each of these, so they aren't counted as bugs. I saw each one, and each can cost money.
1. **A void brings back a price that has been corrected.** This is the open question in NOTES.md, and I'd settle it first. Replace a meter by a receipt at 400.00, correct the price to 40.00, and void the receipt. `/owed` bills 400.00, and a credit note for 40.00 gets `wrong_amount`, which is just what the ticket complains of. Sending 40.00 again gets 200 and mends nothing. It can also bill too little: a credit at 4.00, corrected to 40.00 and voided, is owed at 4.00. `/owed` shows no sign of it, and no filter finds the claims with a `held_price`. Setting another price and then the right one clears it.
2. **A mistyped failure date is final once the factory has answered for any meter in its box.** A failure on 2024-03-01 that was logged as 2025-03-01 ends as `expired`. The claim can't be deleted or logged again, and the box can't be deleted, so the meter is lost unless its batch proves faulty. A purchase's date is as final, once such a claim is for one of its meters.
3. **One replacement's claim can make a whole receipt final.** A receipt credits the wrong meter, and also replaces another. Once the factory has answered for that replacement, even with a rejection, the void gets `in_use` for good, so the wrong credit stays.
4. **A mistyped batch size can shut out a failure in warranty.** A meter was rejected in warranty, and then confirmed for a late failure, in a batch that's only faulty because its size is too small. The factory's confirmation of the first failure gets `already_claimed`. Once the size is corrected, nothing is owed for the meter, and nothing prompts the factory to confirm it again.
5. **An admin can act as the factory.** An admin can issue a new token for the factory's account, and confirm faults with it. Nothing in the API tells those verdicts from the factory's own.

## 2027-01-07, a second review, at e563fbe

The code is the same as above. One more bug, also about speed. I found no wrong sum, lost write, panic or way past a role.

### What I tried
I looked where the first review didn't, on the built program with Postgres 15.
- **Upgrades.** I built the five earlier releases, and took a database with random history through each in turn, and straight from the first and the last to today's. Claims, meters, receipts and `/owed` read the same after each upgrade, and each retry of an old `Idempotency-Key` got its first reply. The old copy then went on writing beside the new one, except for the last release, which README.md says to stop.
- **Trouble with the database.** A dump and restore, another time zone and date style, and its connections cut 23 times while four callers wrote and retried. Each receipt and failure that got a 201 was saved once, and `/owed` added up.
- **Requests.** Misspelled and repeated fields, one key from two accounts or on two paths, and a stranger's odd paths and methods.
- **Large writes on a database that has been used,** after many small ones, and again after they had been undone.

### Bug 2. A large receipt that's entered again after its void runs for two minutes and fails, and so do other people's writes
This isn't bug 1. It's the recording that's slow, and it takes no small voids.

**Input,** on a new database, with a contract of 24 months, 5% and 6.25 labor:
1. Batch A has size 20,000, and 10,000 meters at 40.00 that are all confirmed faults. Batch B has size 4, and two confirmed faults. To save time, I inserted the failures by SQL, as test/largest.py does.
2. Record a receipt that credits all of A's meters and pays their labor, for 462,500.00. It takes 4 to 5 s.
3. Credit one of B's meters, by the single route or by a receipt of its own.
4. Void the first receipt.
5. Wait two minutes, as someone who's correcting it would. Postgres's autovacuum runs meanwhile, as it does by default.
6. Send the receipt of step 2 again, with the server still running.

**The right answer:** 201, in about the time that it took in step 2. NOTES.md says that what a void receipt settled "can be settled again in any way", that a receipt of any size "is saved while other people work", and that their writes "may wait a few seconds". Case 8 of the ticket for receipts gives a receipt of this size under 10 seconds.

**What it did:**

| Meters in A | Step 3 | Others writing in step 6 | Step 2 | Step 6 |
|-|-|-|-|-|
| 1,000 | one credit and its labor | no | 0.5 s | **6.6 s** |
| 3,000 | the same | no | 1.6 s | **59 s** |
| 10,000 | the same, or just the credit | no | 4 to 5 s | **503 after 121 s** |
| 10,000 | one credit and its labor | from 10 s in | 4.6 s | **503 after 121 s** |
| 10,000 | the same | from the start | 4.0 s | 5.6 s |
| 10,000 | left out, or for 50 meters | no | 4 to 5 s | 3 to 4 s |

In the fourth row, a technician who was logging a failure got three 503s in a row, each after 31 s. Every 503 said "it may have been done, so check before you try again". The receipt wasn't saved, and `/owed` stayed right. Sending it once more got 201 in 4 to 8 s, with or without a restart.

With `vacuum analyze` run by hand in place of step 5, that next try failed in the same way, and so did a receipt of 10,000 replacements and their labor.

### For the owner to decide
These go on from the five above. NOTES.md names each, so they aren't counted as bugs, and I saw each one.

6. **A mistyped contract bills the factory for good.** With labor entered as 625.00 for 6.25, `/owed` bills 625.00 for each fault in a faulty batch, and the factory's note for 6.25 gets `wrong_amount`. That's the complaint of the ticket for prices, but for labor. Once the factory has answered for one meter, the batch can't be deleted and entered under the right contract. The months and the threshold are as final.
7. **A credit by the single route can't be undone, and can fix a wrong size's bill in place.** A batch of 10,000 was entered as 10, and two late failures were revived. Stores credited one by mistake. After the size is corrected, the batch stays faulty, and the factory is still billed 52.50. Had that credit been on a receipt, it could have been voided.
8. **A mistyped serial number in a purchase stays, once the factory has answered for any of that purchase's meters.** The real meter's failure gets 404. It can be added by another purchase, but a full batch refuses that with `batch_full`, so the admin has to overstate the size, which moves the threshold.
