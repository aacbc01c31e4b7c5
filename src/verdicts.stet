// The factory answers for the meters in a box, a few at a time.
import error
import json { Json }
import sql { Row }
import server/db { Tx }
import server/http
import server/verbs { Verbs }
import ./access { Factory }
import ./batches
import ./boxes { ShippedBox }
import ./fields { Code, Remark }
import ./warranty { Verdict }

pub fn add_routes(edit router: http.Router<Text>) {
  router.with(fields.long_lists, group => group.change("POST /boxes/:label/verdicts", judge))
}

data Answer is Json { serial: Code, verdict: Verdict, note: Remark? = none }

type AnswerList = List<Answer>
  where 1 <= it.size <= fields.max_listed, "must list 1 to 10,000 meters"

data Answers is Json { verdicts: AnswerList }

data Packed is Row {
  id: Int,
  serial: Text,
  batch_id: Int,
  verdict: Verdict?,
  has_other_claim: Bool,
}

fn judge(factory: Factory, edit tx: Tx, label: Code, answers: Answers) -> ShippedBox {
  serials = answers.verdicts.map(answer => copy answer.serial)
  fields.check_distinct(serials)
  box = boxes.labeled(edit tx, label)
  found = tx.all<Packed>("""
    select claim.id, claim.serial, claim.batch_id, claim.verdict, exists (
      select 1 from {access.claims()} other
      where other.serial = claim.serial and other.id <> claim.id
        and other.verdict is distinct from 'rejected') as has_other_claim
    from {access.claims()}
    where claim.box_id = {box.id} and claim.serial = any({serials})
    """)
  in_box = Map.of(found, packed => (copy packed.serial, packed))

  var changes = Map<Text, Answer>()
  for answer in answers.verdicts {
    packed = in_box.get(answer.serial)
      else fail fields.about(answer.serial, error.conflict("isn't in that box", code: "not_in_box"))
    if is_change(packed, answer) { changes[answer.serial] = answer }
  }

  // They're saved by one statement, since a slow transaction holds up every other write.
  changed = found.filter(packed => changes.has(packed.serial))
  by_serial = json.AsText(changes)
  tx.execute("""
    update {access.claims_to_judge(factory)}
    set verdict = {by_serial}::jsonb -> serial ->> 'verdict',
      verdict_note = {by_serial}::jsonb -> serial ->> 'note',
      judged_by = {factory.id}, judged_at = now()
    where id = any({changed.map(packed => packed.id)})
    """)

  batches.review(edit tx, access.batches_to_review(factory), changed.map(packed => packed.batch_id))
  boxes.labeled(edit tx, label)
}

// A verdict that's sent again changes nothing, so the factory can resend its whole list. It may
// think better of a rejection, but not of a confirmation, which others may have acted on.
fn is_change(packed: Packed, answer: Answer) -> Bool {
  if packed.verdict == answer.verdict { return false }
  if packed.verdict == :confirmed {
    fail fields.about(answer.serial, error.conflict("is already confirmed", code: "verdict_final"))
  }

  if packed.has_other_claim {
    fail fields.about(answer.serial, error.conflict("has another claim", code: "already_claimed"))
  }

  true
}
