// The factory answers for the meters in a box, a few at a time.
import error
import json { Json }
import sql { Row }
import server/db { Tx }
import server/http
import server/verbs { Verbs }
import ./access { Factory }
import ./batches
import ./boxes { ShippedBox }
import ./claims { Standing }
import ./fields { Code, Remark }
import ./warranty { Verdict }

pub fn add_routes(edit router: http.Router<Text>) {
  router.with(fields.long_lists, group => group.change("POST /boxes/:label/verdicts", judge))
}

// The verdicts that the factory can send.
type Finding = confirmed | rejected
Finding is Json

data Answer is Json { serial: Code, verdict: Finding, note: Remark? = none }

type AnswerList = List<Answer>
  where 1 <= it.size <= fields.max_listed, "must list 1 to 10,000 meters"

data Answers is Json { verdicts: AnswerList }

data Packed is Row { id: Int, serial: Text, batch_id: Int, verdict: Verdict?, is_in_warranty: Bool }

fn judge(factory: Factory, edit tx: Tx, label: Code, answers: Answers) -> ShippedBox {
  serials = answers.verdicts.map(answer => copy answer.serial)
  fields.check_distinct(serials)
  box = boxes.labeled(edit tx, label)
  found = tx.all<Packed>("""
    select id, serial, batch_id, verdict, is_in_warranty from {access.claims()}
    where box_id = {box.id} and serial = any({serials})
    """)
  in_box = Map.of(found, packed => (copy packed.serial, packed))
  others = current_claims(edit tx, found.filter(packed => packed.verdict == :rejected))

  var changes = Map<Text, Answer>(), superseded = List<Int>()
  for answer in answers.verdicts {
    packed = in_box.get(answer.serial)
      else fail fields.about(answer.serial, error.conflict("isn't in that box", code: "not_in_box"))
    if not is_change(packed, answer) { continue }

    changes[answer.serial] = answer
    other = others.get(answer.serial) else continue
    if not warranty.can_supersede(packed.is_in_warranty, other.facts) {
      fail fields.about(answer.serial, error.conflict("has another claim", code: "already_claimed"))
    }

    superseded.push(other.id)
  }

  // This comes first, since a meter can't have two confirmed claims even for a moment.
  to_judge = access.claims_to_judge(factory)
  tx.execute("update {to_judge} set verdict = 'superseded' where id = any({superseded})")

  // They're saved by one statement, since a slow transaction holds up every other write.
  changed = found.filter(packed => changes.has(packed.serial))
  by_serial = json.AsText(changes)
  tx.execute("""
    update {to_judge}
    set verdict = {by_serial}::jsonb -> serial ->> 'verdict',
      verdict_note = {by_serial}::jsonb -> serial ->> 'note',
      judged_by = {factory.id}, judged_at = now()
    where id = any({changed.map(packed => packed.id)})
    """)

  batches.review(edit tx, access.batches_to_review(factory), changed.map(packed => packed.batch_id))
  boxes.labeled(edit tx, label)
}

// The claim that's open or confirmed for each of these meters, by serial number. It has one at
// most.
fn current_claims(edit tx: Tx, rejected: [Packed]) -> Map<Text, Standing> {
  serials = rejected.map(packed => copy packed.serial)
  found = claims.standings(
    edit tx,
    "serial = any({serials}) and (verdict is null or verdict = 'confirmed')",
  )
  Map.of(found, current => (copy current.serial, current))
}

// A verdict that's sent again changes nothing, so the factory can resend its whole list. It may
// think better of a rejection, but not of a confirmation, which others may have acted on.
fn is_change(packed: Packed, answer: Answer) -> Bool {
  match (packed.verdict, answer.verdict) {
    (none, _) | (some(:rejected), :confirmed) => true
    (some(:rejected), :rejected) | (some(:confirmed | :superseded), :confirmed) => false
    (some(:confirmed | :superseded), :rejected) => fail fields.about(
      answer.serial,
      error.conflict("is already confirmed", code: "verdict_final"),
    )
  }
}
