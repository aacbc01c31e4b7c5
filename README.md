# Meter warranty claims

A solar company sends its failed meters back to the factory in boxes, and gets the answers months later. This service follows each meter from its failure to a replacement or a credit, and shows what the factory still owes. It's an HTTP API that keeps its data in Postgres.

Technicians log failures, and each failure opens a claim. Stores staff ship the meters and record what comes back, the factory confirms or rejects each fault, and an admin enters the contracts, batches and purchases.

A claim expires if its meter failed after the warranty of the original purchase. But once a production batch's confirmed faults pass its contract's threshold, that batch is faulty. Its expired claims are then revived, and each of its confirmed faults also earns a payment for labor.

NOTES.md has the rules in detail, and AGENTS.md says how to work on the code.

## Running it

You need Stet and Postgres 14 or later. These commands build the service, and run it at http://127.0.0.1:8080 on a development database:

    export ADMIN_TOKEN=$(openssl rand -hex 16)
    stet build
    kit/bin/with-database tmp/main

In production, build it with `stet release`, and set `DATABASE_URL` and `ADMIN_TOKEN` (16 bytes or more). `HOST` and `PORT` say where it listens, and `HOSTS` lists the names that it answers to. It creates its own tables, and several copies may share them.

## An example

This takes two failed meters through the factory's verdicts, on an empty database. Run it in a second shell that has the same `ADMIN_TOKEN`. It needs curl 7.82 or later.

    post() { curl -s "127.0.0.1:8080$2" -H "Authorization: Bearer $1" --json "$3"; echo; }
    token() { post $ADMIN_TOKEN /accounts "{\"name\":\"$1\",\"role\":\"$2\"}" | sed 's/.*"token":"\([^"]*\)".*/\1/'; }
    TECH=$(token Kwame technician) STORES=$(token Ama stores) FACTORY=$(token Lin factory)

    post $ADMIN_TOKEN /contracts '{"name":"2023 supply","warranty_months":24,"threshold_percent":5,"labor_cost":6.25}'
    post $ADMIN_TOKEN /batches '{"code":"B23","contract_id":1,"size":20}'
    post $ADMIN_TOKEN /purchases '{"batch":"B23","purchased_on":"2023-01-15","unit_price":40,"serials":["M1","M2","M3"]}'

    post $TECH /claims '{"serial":"M1","failed_on":"2025-03-01","symptom":"Blank display"}'
    post $TECH /claims '{"serial":"M2","failed_on":"2024-12-20","symptom":"Relay stuck"}'
    post $STORES /boxes '{"label":"BOX-1","shipped_on":"2025-04-01","serials":["M1","M2"]}'

    # M1 failed too late, so its claim expires. M2 then takes the batch past 5%, which revives it.
    post $FACTORY /boxes/BOX-1/verdicts '{"verdicts":[{"serial":"M1","verdict":"confirmed"}]}'
    post $FACTORY /boxes/BOX-1/verdicts '{"verdicts":[{"serial":"M2","verdict":"confirmed"}]}'

    post $STORES /claims/2/replacement '{"serial":"M9","batch":"B23","received_on":"2025-09-01"}'
    curl -s 127.0.0.1:8080/owed -H "Authorization: Bearer $STORES"; echo

The last reply shows that the factory still owes M1's replacement or credit, and labor for both:

    {"verdicts":0,"meters":1,"meters_value":40.00,"labor":12.50,"total":52.50,"batches":[{"batch":"B23","is_faulty":true,"verdicts":0,"meters":1,"meters_value":40.00,"labor":12.50,"total":52.50}]}

One receipt records the factory's credit note for all of that, and is refused unless the amount is right. Voiding the receipt makes it all owed again:

    post $STORES /receipts '{"reference":"CN-1","received_on":"2025-09-01","amount":52.50,"credits":["M1"],"labor":["M1","M2"]}'
    post $STORES /receipts/1/void '{"reason":"That note was for another box"}'

## Routes

| Role | Route | Body |
|-|-|-|
| admin | `POST /accounts`, which returns a token | `name`, `role` |
| admin | `GET /accounts`, `POST` or `DELETE /accounts/:id/token` | |
| admin | `POST /contracts` | `name`, `warranty_months`, `threshold_percent`, `labor_cost` |
| admin | `PUT /contracts/:id/labor`, which corrects it | `labor_cost` |
| admin | `POST /batches` | `code`, `contract_id`, `size` |
| admin | `PUT /batches/:code/size` | `size` |
| admin | `POST /purchases` | `batch`, `purchased_on`, `unit_price`, `serials` |
| admin | `PUT /purchases/:id/price`, which corrects it | `unit_price` |
| admin | `DELETE /batches/:code`, `DELETE /purchases/:id` | |
| technician | `POST /claims` | `serial`, `failed_on`, `symptom` |
| technician | `PUT /claims/:id/failure`, which corrects an expired one's date | `failed_on` |
| technician | `DELETE /claims/:id` | |
| stores | `POST /boxes` | `label`, `shipped_on`, `serials` |
| stores | `DELETE /boxes/:label` | |
| factory | `POST /boxes/:label/verdicts` | `verdicts`, each with `serial`, `verdict` (`confirmed` or `rejected`) and an optional `note` |
| stores | `POST /claims/:id/replacement` | `serial`, `batch`, `received_on` |
| stores | `PUT /claims/:id/replacement`, which corrects it | `serial`, `batch` |
| stores | `POST /claims/:id/credit`, `POST /claims/:id/labor` | `reference`, `received_on` |
| stores | `POST /receipts` | `reference`, `received_on`, `amount`, and any of `credits` and `labor`, which list failed serial numbers, and `replacements`, each with `failed`, `serial` and `batch` |
| stores | `POST /receipts/:id/void` | `reason` |
| any | `GET /contracts`, `/batches`, `/batches/:code`, `/purchases`, `/meters/:serial`, `/boxes`, `/boxes/:label`, `/claims`, `/claims/:id`, `/receipts`, `/receipts/:id`, `/owed` | |
| no token | `GET /healthz` | |

- A claim's `status` goes from `logged` to `at_factory`, and then to `rejected`, `expired` or `owed`. One that's owed ends as `replaced` or `credited`, unless its receipt is voided. An expired one is `superseded` if the factory confirms the meter's earlier failure, which was in warranty, and `owed` if its own date is corrected to one in warranty. `is_revived` marks one that's covered only because its batch is faulty.
- A claim's `corrections` lists what its replacement was recorded as before, oldest first. Each has the old `serial` and `batch`, `corrected_by` and `corrected_at`. The list is empty if there have been none.
- A claim's `date_corrections` lists the dates that its failure had before, in the same way. Each has the old `failed_on`, `corrected_by` and `corrected_at`.
- A receipt has `id`, `reference`, `received_on`, `amount`, `recorded_by` and `lines`, and once it's void, `voided_by`, `voided_at` and `void_reason`. Its lines are in order of claim, with the remedy before the labor. Each has `claim_id`, `failed`, `kind` (`credit`, `replacement` or `labor`) and `amount`. A replacement's amount is 0, and it has its `serial` and `batch` as last corrected. `GET /receipts` lists them oldest first without lines, and filters by `reference`.
- A claim's `unit_price` is its purchase's, and its `labor_cost` is its batch's contract's, both as last corrected.
- A claim shows the `remedy_receipt` and `labor_receipt` that it has, if they aren't void.
- `/owed` counts the `verdicts` that are awaited and the `meters` to be replaced or credited, and adds their value to the `labor` for a `total`. `GET /claims?outstanding=true` lists the claims behind it. `/claims` also filters by `status`, `batch`, `box` and `serial`.
- A list has up to 200 `items`. Pass its `next` as `?after=` for more.
- A write is saved whole or not at all. Send an `Idempotency-Key` header, and a retry within a day gets the first reply. If that held a token, was over 1 MiB, as a receipt with thousands of lines is, or showed a claim, box or batch that has since been deleted, the retry gets a 409 with the code `already_done`.
- A refusal has an `error`, and a 409 has a `code` too. Its `field` names the input or the serial number at fault, if there's one.

## Upgrading

Stop the running copies, and then start the new build, which brings the tables up to date by itself.

Stopping them first is essential if the database's `st_step` table doesn't list the step `create_line_labor` yet. Once that step has run, the older copies would refuse some receipts and voids and show some wrong amounts, and they won't start again.

## Known limits

`GET /claims?outstanding=true` can take several seconds just after a large voided receipt is entered again, until Postgres has gathered new statistics.

These follow from the rules in NOTES.md, and each can cost money:
- A receipt can never be voided once the factory has answered for one of its replacements, even with a rejection. A wrong credit on the same receipt then stays.
- A credit that's recorded by its single route can't be undone. If it's for a revived claim, it keeps the batch faulty even after a mistyped size is corrected. One on a receipt can be voided.
- While a mistyped size makes a batch faulty, a revived claim keeps the factory from confirming the same meter's earlier failure in warranty. After the size is corrected, nothing is owed for that meter until the factory sends the confirmation again, and nothing reminds it to.
- A mistyped serial number stays in its purchase once the factory has answered for any of that purchase's meters. Another purchase can add the real meter. If the batch is full, that takes a larger size, which moves its threshold.
- Nothing tells the factory's own verdicts from those that an admin sends with a new token for its account.

## What's proved

These hold for every input, and `stet prove --list-claims` lists the claims behind them. The proofs stop at SQL. They take as given what's read about a claim: its verdict, dates and prices, what has arrived for it, whether its labor is free, and its batch's count and faulty mark.

**Coverage and status**
- A warranty's last day is the contract's number of months after the purchase. A failure is in warranty just when it's on or before that day.
- A count of faults is past the threshold just when it's more than the contract's share of the batch.
- A replacement or credit is owed just when the fault is confirmed, the meter failed in warranty or its batch is faulty, and it has had neither. Labor is owed just when the fault is confirmed, its batch is faulty, and the labor is neither paid nor free.
- When its batch proves faulty, an expired claim becomes owed and is marked as revived. When the batch stops being faulty, no labor is owed, and a revived claim that hasn't been replaced or credited expires again. Neither changes any other claim's status.
- The rule for superseding allows it just when the rejected failure was in warranty and the other claim has expired. A superseded claim is owed nothing, and is never revived.

**Amounts**
- A claim shows its meter and its labor as owed in full or not at all, and the meter at its `unit_price`. A total is the exact sum of what's owed for the claims in it.
- A replacement or credit takes just its meter's price off the debt, and a labor payment just its labor.
- Neither a verdict nor a batch's proving faulty lowers the money that's owed for a claim. This assumes that a confirmation is never taken back, and that only an expired claim is superseded.
- Another price only moves the total by the difference on each meter that's owed. Another labor cost only changes what unpaid labor is worth.
- An expired claim whose new date is in warranty is owed its meter's price and nothing more, and isn't marked as revived. With any other date, it stays expired.

**Checks before a write**
- No route records a replacement, a credit or labor unless it has read, in the same transaction, that the claim is owed it. Its date is from the day that the meter was shipped through today.
- The check of a receipt's amount passes just when that's the sum of its credits and labor.
- The route that corrects a failure's date only changes it after reading that the claim is expired.
- The checks for a technician, stores and the factory each let in just that role.

## What the database checks

These aren't proved, but the database checks them at each commit, whichever route or program writes (src/schema/).
- A meter has one open or confirmed claim at most, apart from one that's superseded. It has one remedy and one labor payment at most, and only for a claim that has earned them.
- A receipt's amount is the sum of its credits and labor, and it never gains a line. No two that aren't void share a reference. It's voided whole and once, with a reason, its lines are kept, and its replacements' meters are removed.
- A receipt keeps what each of its credits and labor lines came to, which was its purchase's price or its contract's cost then, and those amounts never change.
- A purchase's last covered day follows from its batch's contract, and a claim's `is_in_warranty` from that day and its `failed_on`. A replacement has the same purchase as the meter it replaces.
- A batch's count is the number of its confirmed claims that aren't superseded. A batch that's past its threshold is marked faulty, and none is marked unless it's past it then. The mark keeps its date, and can't be removed while the batch has labor, or a remedy for a revived claim, that isn't void.
- Only a confirmed failure from after the warranty is superseded, and that's never undone.
- A shipped claim isn't deleted, and only leaves its box if it has no verdict and the box is deleted.
- Only an expired claim's date can change, and each change adds to its `date_corrections`.
- The only meter that can change is a replacement with no claims, in its serial number and batch, and with the old ones on record.
- Apart from those, nothing changes or deletes a receipt, a remedy, a correction or a labor payment, or undoes a confirmation. No contract is deleted. Nothing changes a contract apart from its labor cost, a purchase apart from its price, a box or a batch's contract.

Each write to a claim is also checked as it runs, so that a technician can't pack or judge one and stores can't judge one (src/access.stet).

## What's only tested

**Reading and saving.** The server is compared with a plain model over thousands of random requests, which mix contracts, boxes, receipts, voids and every kind of correction. That and the written cases test:
- that a claim's facts and prices are read correctly, that the filters agree with them, and that `/owed` counts each claim once, under the right batch
- that each line of a receipt is matched to the right claim, and that a void puts back the same meters and labor
- that a corrected price or labor cost reaches the right claims and changes nothing else, and that labor is free just when it costs 0
- that a confirmation supersedes the right claim, and only when the rule allows it
- that a batch has no more meters than its size, and that a corrected size removes its faulty mark
- the dates that a purchase, a box and a failure may have, even a corrected one

**Access.** Tests check whose a token is, the check for an admin, and which role may use each route, with none left out. A generated test also checks what each role can change, on the routes that it can find a working request for. Another checks that only an admin can learn a new account's name or role. Records do show the number of the account that made them, which gives away that one's role.

**Races and failures.** Tests try callers who race, crashes in the middle of a request, generated requests, and upgrades of older databases.

**Size and speed.** The scripts in test/ take 10,000 meters through two copies of the built program while every role is writing. With nobody else writing, a receipt for 10,000 credits and their labor is recorded and voided in under 10 seconds each, even when it's entered again after its void, or voided after 60 small ones. On random histories of receipts, voids and vacuums, the database reads at most 60 rows for each line.

`stet test --scripts` runs all of those. The scripts in slow/ take minutes, so they're run by hand. They supersede 10,000 claims at once, record and void a receipt of 30,000 lines while others write, and try more histories with full lists.
