# Meter warranty claims

An HTTP service on Postgres that follows failed meters through the factory's verdicts to a replacement or a credit. It checks coverage from the original purchase, and watches each production batch's failure rate. Once a batch is past its contract's threshold, its expired claims are revived and each confirmed fault earns labor. `GET /owed` shows what the factory still owes.

NOTES.md has the rules that must always hold, and those that SPEC.md doesn't give.

## Running it

It needs Postgres 14 or later. This builds it, and serves http://127.0.0.1:8080 on a development database:

    export ADMIN_TOKEN=$(openssl rand -hex 16)
    stet build
    kit/bin/with-database tmp/main

In production, build it with `stet release`, and set `DATABASE_URL` and `ADMIN_TOKEN` (16 bytes or more). `HOST` and `PORT` say where it listens, and `HOSTS` lists the names that it answers to. It creates its own tables, and several copies may share them. As you upgrade, stop any copy that's from before a labor cost could be corrected. It can't record a receipt's labor any more, would show that at today's cost, can't void a receipt whose price has been corrected, and won't start again.

## A walk through

In a second shell, with the same `ADMIN_TOKEN`:

    post() { curl -s "127.0.0.1:8080$2" -H "Authorization: Bearer $1" --json "$3"; echo; }
    token() { post $ADMIN_TOKEN /accounts "{\"name\":\"$1\",\"role\":\"$2\"}" | sed 's/.*"token":"\([^"]*\)".*/\1/'; }
    TECH=$(token Kwame technician) STORES=$(token Ama stores) FACTORY=$(token Lin factory)

    post $ADMIN_TOKEN /contracts '{"name":"2023 supply","warranty_months":24,"threshold_percent":5,"labor_cost":6.25}'
    post $ADMIN_TOKEN /batches '{"code":"B23","contract_id":1,"size":20}'
    post $ADMIN_TOKEN /purchases '{"batch":"B23","purchased_on":"2023-01-15","unit_price":40,"serials":["M1","M2","M3"]}'

    post $TECH /claims '{"serial":"M1","failed_on":"2025-03-01","symptom":"Blank display"}'
    post $TECH /claims '{"serial":"M2","failed_on":"2024-12-20","symptom":"Relay stuck"}'
    post $STORES /boxes '{"label":"BOX-1","shipped_on":"2025-04-01","serials":["M1","M2"]}'

    # M1 failed too late, so its claim expires. M2 then takes the batch past 5%, which revives it.
    post $FACTORY /boxes/BOX-1/verdicts '{"verdicts":[{"serial":"M1","verdict":"confirmed"}]}'
    post $FACTORY /boxes/BOX-1/verdicts '{"verdicts":[{"serial":"M2","verdict":"confirmed"}]}'

    post $STORES /claims/2/replacement '{"serial":"M9","batch":"B23","received_on":"2025-09-01"}'
    curl -s 127.0.0.1:8080/owed -H "Authorization: Bearer $STORES"

The factory still owes M1's replacement or credit, and labor for both:

    {"verdicts":0,"meters":1,"meters_value":40.00,"labor":12.50,"total":52.50,"batches":[…]}

One receipt records its credit note for all of that, and is refused unless the amount is right. Voiding the receipt makes it all owed again:

    post $STORES /receipts '{"reference":"CN-1","received_on":"2025-09-01","amount":52.50,"credits":["M1"],"labor":["M1","M2"]}'
    post $STORES /receipts/1/void '{"reason":"That note was for another box"}'

## Routes

| Role | Route | Body |
|-|-|-|
| admin | `POST /accounts`, which returns a token | `name`, `role` |
| admin | `GET /accounts`, `POST` or `DELETE /accounts/:id/token` | |
| admin | `POST /contracts` | `name`, `warranty_months`, `threshold_percent`, `labor_cost` |
| admin | `PUT /contracts/:id/labor`, which corrects it | `labor_cost` |
| admin | `POST /batches` | `code`, `contract_id`, `size` |
| admin | `PUT /batches/:code/size` | `size` |
| admin | `POST /purchases` | `batch`, `purchased_on`, `unit_price`, `serials` |
| admin | `PUT /purchases/:id/price`, which corrects it | `unit_price` |
| admin | `DELETE /batches/:code`, `DELETE /purchases/:id` | |
| technician | `POST /claims` | `serial`, `failed_on`, `symptom` |
| technician | `PUT /claims/:id/failure`, which corrects an expired one's date | `failed_on` |
| technician | `DELETE /claims/:id` | |
| stores | `POST /boxes` | `label`, `shipped_on`, `serials` |
| stores | `DELETE /boxes/:label` | |
| factory | `POST /boxes/:label/verdicts` | `verdicts`, each with `serial`, `verdict` (`confirmed` or `rejected`) and an optional `note` |
| stores | `POST /claims/:id/replacement` | `serial`, `batch`, `received_on` |
| stores | `PUT /claims/:id/replacement`, which corrects it | `serial`, `batch` |
| stores | `POST /claims/:id/credit`, `POST /claims/:id/labor` | `reference`, `received_on` |
| stores | `POST /receipts` | `reference`, `received_on`, `amount`, and any of `credits` and `labor`, which list failed serial numbers, and `replacements`, each with `failed`, `serial` and `batch` |
| stores | `POST /receipts/:id/void` | `reason` |
| any | `GET /contracts`, `/batches`, `/batches/:code`, `/purchases`, `/meters/:serial`, `/boxes`, `/boxes/:label`, `/claims`, `/claims/:id`, `/receipts`, `/receipts/:id`, `/owed` | |
| no token | `GET /healthz` | |

- A claim's `status` goes from `logged` to `at_factory`, and then to `rejected`, `expired` or `owed`. One that's owed ends as `replaced` or `credited`, unless its receipt is voided. An expired one is `superseded` if the factory confirms the meter's earlier failure, which was in warranty, and `owed` if its own date is corrected to one in warranty. `is_revived` marks one that's covered only because its batch is faulty.
- A claim's `corrections` lists what its replacement was recorded as before, oldest first. Each has the old `serial` and `batch`, `corrected_by` and `corrected_at`. The list is empty if there have been none.
- A claim's `date_corrections` lists the dates that its failure had before, in the same way. Each has the old `failed_on`, `corrected_by` and `corrected_at`.
- A receipt has `id`, `reference`, `received_on`, `amount`, `recorded_by` and `lines`, and once it's void, `voided_by`, `voided_at` and `void_reason`. Its lines are in order of claim, with the remedy before the labor. Each has `claim_id`, `failed`, `kind` (`credit`, `replacement` or `labor`) and `amount`. A replacement's amount is 0, and it has its `serial` and `batch` as last corrected. `GET /receipts` lists them oldest first without lines, and filters by `reference`.
- A claim's `unit_price` is its purchase's, and its `labor_cost` is its batch's contract's, both as last corrected.
- A claim shows the `remedy_receipt` and `labor_receipt` that it has, if they aren't void.
- `/owed` counts the `verdicts` that are awaited and the `meters` to be replaced or credited, and adds their value to the `labor` for a `total`. `GET /claims?outstanding=true` lists the claims behind it. `/claims` also filters by `status`, `batch`, `box` and `serial`.
- A list has up to 200 `items`. Pass its `next` as `?after=` for more.
- A write is saved whole or not at all. Send an `Idempotency-Key` header, and a retry within a day gets the first reply. If that held a token, was over 1 MiB, as a receipt with thousands of lines is, or showed a claim, box or batch that has since been deleted, the retry gets a 409 with the code `already_done`.
- A refusal has an `error`, and a 409 has a `code` too. Its `field` names the input or the serial number at fault, if there's one.

## What's proved, and what's tested

**Proved, for every input** (`stet prove --list-claims` lists the claims):
- A warranty's last day is the contract's number of months after the purchase. A failure is in warranty just when it's on or before that day.
- A count of faults is past the threshold just when it's more than the contract's share of the batch.
- A replacement or credit is owed just when the fault is confirmed, the meter failed in warranty or its batch is faulty, and it has had neither. Labor is owed just when the fault is confirmed, its batch is faulty and the labor is unpaid. A superseded claim is owed nothing, and is never revived.
- When its batch proves faulty, an expired claim becomes owed, no other claim's status changes, and no claim is owed less.
- When its batch stops being faulty, a revived claim that hasn't been replaced or credited expires again. No other claim's status changes, and no labor is owed.
- A verdict never lowers the money that's owed for a claim. The proof assumes that a confirmation is never taken back, which the database checks, and that only an expired claim is superseded.
- A rejected failure may supersede another claim just when it was in warranty and the other has expired. That the route for verdicts keeps to this is only tested.
- A claim shows its meter and its labor as owed in full or not at all, and their sum as its total. The meter is owed at its `unit_price`. The claim is marked as revived just when it would have expired but for its faulty batch.
- A total is the exact sum of what's owed for the claims in it. That `/owed` counts each claim once, and under the right batch, is only tested.
- No route records a replacement, a credit or labor unless it has just read that the claim is owed it, in the same transaction. Its date is from the day that the meter was shipped through today. It's the database that makes sure that one receipt can't settle a meter twice.
- The check of a receipt's amount passes just when that's the sum of its credits and labor. It's the database that makes sure that every saved receipt adds up.
- A replacement or credit takes just its meter's price off the debt, and a labor payment just its labor. That each line of a receipt is matched to the right claim, and that a void puts back the same meters and labor, is only tested.
- At another price, the same verdicts, meters and labor are owed. The total moves by just the difference on each meter that's owed, and not at all for one that has been replaced or credited. That a corrected price reaches the right claims, and changes nothing else about them, is only tested.
- At another labor cost, the same verdicts and meters are owed, at the same value. Labor that's owed is worth the new cost, and labor that's paid owes no difference. That a corrected cost reaches the right claims, that none is owed at a cost of 0, and that a receipt's lines keep their amounts, is only tested.
- The route that corrects a failure's date only changes it after reading that the claim is expired. An expired claim that comes into warranty is owed its meter's price and nothing more, and isn't marked as revived. One that doesn't stays expired. The limits on the new date are only tested.
- The checks for a technician, stores and the factory each let in just that role. The check for an admin is only tested, and so is the rule that only an admin can correct a price or a labor cost.

The proofs stop at SQL, so they don't cover what's read or saved. They take as given a claim's verdict, dates and prices, what has arrived for it, and its batch's count and faulty mark. The database checks that the first two rules are given the right dates and terms. Which role a route asks for, and whose a token is, are only tested.

**Checked by the database at each commit,** whichever route or program writes (src/database.stet):
- A meter has one open or confirmed claim at most, apart from one that's superseded. It has one remedy and one labor payment at most, and only for a claim that has earned them.
- A receipt's amount is the sum of its credits and labor, and it never gains a line. No two that aren't void share a reference. It's voided whole and once, with a reason, its lines are kept, and its replacements' meters are removed.
- A receipt keeps what each of its credits and labor lines came to, which was its purchase's price or its contract's cost then, and those amounts never change.
- A purchase's last covered day follows from its batch's contract, and a claim's `is_in_warranty` from that day and its `failed_on`. A replacement has the same purchase as the meter it replaces.
- A batch's count is the number of its confirmed claims that aren't superseded. A batch that's past its threshold is marked faulty, and none is marked unless it's past it then. The mark keeps its date, and can't be removed while the batch has labor, or a remedy for a revived claim, that isn't void.
- Only a confirmed failure from after the warranty is superseded, and that's never undone.
- A shipped claim isn't deleted, and only leaves its box if it has no verdict and the box is deleted.
- Only an expired claim's date can change, and each change adds to its `date_corrections`.
- The only meter that can change is a replacement with no claims, in its serial number and batch, and with the old ones on record.
- Apart from those, nothing changes or deletes a receipt, a remedy, a correction or a labor payment, or undoes a confirmation. No contract is deleted. Nothing changes a contract apart from its labor cost, a purchase apart from its price, a box or a batch's contract.

Each write to a claim is also checked as it runs, so that a technician can't pack or judge one and stores can't judge one (src/access.stet).

**Only tested:**
- The SQL that gathers a claim's facts and prices, the filters, a batch's limit on its meters, that a corrected size removes its faulty mark, finding the claim that a confirmation supersedes, and the dates that a purchase, a failure and a box may have. The server is compared with a plain model that has three contracts, mixed boxes, corrected sizes, prices, labor costs, failure dates and replacements, superseded claims, receipts that are refused, saved and voided, and undone mistakes.
- Which role may use each route, with none left out. A generated test also checks what each role can change, on the routes that it can find a working request for.
- That only an admin can learn a new account's name or role. Records show the number of the account that made them, which gives away that one's role.
- Callers who race, crashes in the middle of a request, generated requests, and 10,000 meters through two copies of the built program while every role is writing. A receipt for 10,000 credits and their labor is recorded and voided, in under 10 seconds each if nobody else is writing.
- That earlier receipts and voids don't slow a large one. The 10 seconds hold when it's entered again after its void, and when it's voided after 60 small ones. On drawn histories of receipts, voids and vacuums, the database reads at most 60 rows for each line.
- The gate doesn't run slow/. There, superseded.sh supersedes 10,000 claims at once, and receipts.sh records and voids a receipt of 30,000 lines while others write, with its prices corrected in between. histories.sh draws more histories, with full lists, and has a technician write during the longest void after many small ones.
