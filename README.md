# Meter warranty claims

An HTTP service on Postgres that follows failed meters through the factory's verdicts to a replacement or a credit. It checks coverage from the original purchase, and watches each production batch's failure rate. Once a batch is past its contract's threshold, its expired claims are revived and each confirmed fault earns labor. `GET /owed` shows what the factory still owes.

NOTES.md has the open questions, and the rules that we chose where SPEC.md is silent.

## Running it

It needs Postgres 14 or later. This builds it, and serves http://127.0.0.1:8080 on a development database:

    export ADMIN_TOKEN=$(openssl rand -hex 16)
    stet build
    kit/bin/with-database tmp/main

In production, build it with `stet release`, and set `DATABASE_URL` and `ADMIN_TOKEN` (16 bytes or more). `HOST` and `PORT` say where it listens, and `HOSTS` lists the names that it answers to. It creates its own tables, and several copies may share them.

## A walk through

In a second shell, with the same `ADMIN_TOKEN`:

    post() { curl -s "127.0.0.1:8080$2" -H "Authorization: Bearer $1" --json "$3"; echo; }
    token() { post $ADMIN_TOKEN /accounts "{\"name\":\"$1\",\"role\":\"$2\"}" | sed 's/.*"token":"\([^"]*\)".*/\1/'; }
    TECH=$(token Kwame technician) STORES=$(token Ama stores) FACTORY=$(token Lin factory)

    post $ADMIN_TOKEN /contracts '{"name":"2023 supply","warranty_months":24,"threshold_percent":5,"labor_cost":6.25}'
    post $ADMIN_TOKEN /batches '{"code":"B23","contract_id":1,"size":20}'
    post $ADMIN_TOKEN /purchases '{"batch":"B23","purchased_on":"2023-01-15","unit_price":40,"serials":["M1","M2","M3"]}'

    post $TECH /claims '{"serial":"M1","failed_on":"2025-03-01","symptom":"Blank display"}'
    post $TECH /claims '{"serial":"M2","failed_on":"2024-12-20","symptom":"Relay stuck"}'
    post $STORES /boxes '{"label":"BOX-1","shipped_on":"2025-04-01","serials":["M1","M2"]}'

    # M1 failed too late, so its claim expires. M2 then takes the batch past 5%, which revives it.
    post $FACTORY /boxes/BOX-1/verdicts '{"verdicts":[{"serial":"M1","verdict":"confirmed"}]}'
    post $FACTORY /boxes/BOX-1/verdicts '{"verdicts":[{"serial":"M2","verdict":"confirmed"}]}'

    post $STORES /claims/2/replacement '{"serial":"M9","batch":"B23","received_on":"2025-09-01"}'
    curl -s 127.0.0.1:8080/owed -H "Authorization: Bearer $STORES"

The factory still owes M1's replacement or credit, and labor for both:

    {"verdicts":0,"meters":1,"meters_value":40.00,"labor":12.50,"total":52.50,"batches":[…]}

## Routes

| Role | Route | Body |
|-|-|-|
| admin | `POST /accounts`, which returns a token | `name`, `role` |
| admin | `GET /accounts`, `POST` or `DELETE /accounts/:id/token` | |
| admin | `POST /contracts` | `name`, `warranty_months`, `threshold_percent`, `labor_cost` |
| admin | `POST /batches` | `code`, `contract_id`, `size` |
| admin | `PUT /batches/:code/size` | `size` |
| admin | `POST /purchases` | `batch`, `purchased_on`, `unit_price`, `serials` |
| admin | `DELETE /batches/:code`, `DELETE /purchases/:id` | |
| technician | `POST /claims` | `serial`, `failed_on`, `symptom` |
| technician | `DELETE /claims/:id` | |
| stores | `POST /boxes` | `label`, `shipped_on`, `serials` |
| stores | `DELETE /boxes/:label` | |
| factory | `POST /boxes/:label/verdicts` | `verdicts`, each with `serial`, `verdict` (`confirmed` or `rejected`) and an optional `note` |
| stores | `POST /claims/:id/replacement` | `serial`, `batch`, `received_on` |
| stores | `POST /claims/:id/credit`, `POST /claims/:id/labor` | `reference`, `received_on` |
| any | `GET /contracts`, `/batches`, `/batches/:code`, `/purchases`, `/meters/:serial`, `/boxes`, `/boxes/:label`, `/claims`, `/claims/:id`, `/owed` | |
| no token | `GET /healthz` | |

- A claim's `status` goes from `logged` to `at_factory`, and then to `rejected`, `expired` or `owed`. One that's owed ends as `replaced` or `credited`. `is_revived` marks one that's covered only because its batch is faulty.
- `/owed` counts the `verdicts` that are awaited and the `meters` to be replaced or credited, and adds their value to the `labor` for a `total`. `GET /claims?outstanding=true` lists the claims behind it. `/claims` also filters by `status`, `batch`, `box` and `serial`.
- A list has up to 200 `items`. Pass its `next` as `?after=` for more.
- A write is saved whole or not at all. Send an `Idempotency-Key` header, and a retry within a day gets the first reply, unless that held a token.
- A refusal has an `error`, and a 409 has a `code` too. Its `field` names the input or the serial number at fault, if there's one.

## What's proved, and what's tested

Proved, for every input (src/warranty.stet, src/debt.stet, src/settlements.stet):
- A warranty's last day is the contract's number of months after the purchase.
- A count of faults is past the threshold just when it's more than the contract's share of the batch.
- Given a claim's facts, a replacement or credit is owed just when the fault is confirmed, the meter failed in warranty or its batch is faulty, and it has had neither. The function that saves a remedy is only ever called for such a claim.
- When its batch proves faulty, an expired claim becomes owed, no other claim's status changes, and each confirmed fault has labor owed or paid.
- The totals are the exact sums of what's owed for the claims that they're given.

Gathering those facts and counts is SQL, and is only tested.

Checked by the database as it saves: a meter has one open or confirmed claim at most, a claim has one remedy and one labor payment at most, and only if it has earned them, a replacement has the same purchase as the meter it replaces, and nothing undoes a confirmation, a remedy or a batch's being faulty.

Only tested: comparing a failure's date with the warranty, counting each confirmed serial once, marking a batch faulty, the filters and the roles. The tests compare the server with a plain model, race its callers, crash it mid-request, and take 10,000 meters through two copies of the built program.
