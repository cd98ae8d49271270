// A taxonomist lumps, splits and redescribes species. Each revision is one transaction, so nobody
// sees the new species list without the reassigned sightings.
import format
import json { Json }
import sql { Row }
import server/db { Page, Tx }
import server/http { Created, SignedIn }
import server/row
import server/verbs { Verbs }
import ./access { Taxonomist, User }
import ./api { Explanation, Paging }
import ./reassign
import ./species_changes { NewSpecies }

pub const time_limit = 10m

pub fn add_routes(edit router: http.Router<User>) {
  router.query("GET /revisions", list_revisions)
  router.with(http.Options { time_limit }, slow => slow.change("POST /revisions", revise))
}

// A redescription gives one species a new name, new ranges or both.
type Kind = split | lump | redescription
Kind is Json
Kind is Row

fn Kind.allows(self, retired_count: Int, successor_count: Int) -> Bool {
  match self {
    :split => retired_count == 1 and successor_count >= 2
    :lump => retired_count >= 2 and successor_count == 1
    :redescription => retired_count == 1 and successor_count == 1
  }
}

data Entered is Json, Row {
  id: Int,
  kind: Kind,
  reference: Text,
  taxonomist_id: Int,
  made_at: Moment,
  retired_ids: List<Int>,
  successor_ids: List<Int>,
}

data ListedWithdrawal is Json, Row { taxonomist_id: Int, made_at: Moment, reason: Text }
data Listed { revision: format.Flat<Entered>, withdrawal: ListedWithdrawal? }
Listed is Json { writes_null = true }

data WithdrawalRow is Row { revision_id: Int, withdrawal: ListedWithdrawal }

fn list_revisions(_: SignedIn<User>, edit tx: Tx, paging: Paging) -> Page<Listed> {
  rows: sql.Rows<Entered> = """
    select revision.*,
      coalesce(
        (select restored_ids from {access.withdrawals()} where revision_id = revision.id),
        array(select id from {access.species()} where retired_by = revision.id order by id))
        as retired_ids,
      array(select id from {access.species()} where introduced_by = revision.id order by id)
        as successor_ids
    from {access.revisions()}
    """
  page = tx.page<Entered>(rows, "id", paging.page())
  found = tx.all<WithdrawalRow>("""
    select * from {access.withdrawals()} where revision_id = any({page.items.map(item => item.id)})
    """)
  withdrawals = Map.of(found, stored => (stored.revision_id, stored.withdrawal))
  items = page.items.map(item => Listed {
    revision: format.Flat(item),
    withdrawal: withdrawals.get(item.id),
  })

  Page { items, next: page.next }
}

type RetiredIds = List<Int> where it.size <= 100
type Successors = List<NewSpecies> where it.size <= 100

data NewRevision is Json {
  kind: Kind,
  reference: Explanation,
  retired_ids: RetiredIds,
  successors: Successors,
}

// The counts are of sightings.
data Revised is Json { id: Int, successor_ids: List<Int>, reassigned: Int, undecided: Int }

fn revise(taxonomist: Taxonomist, edit tx: Tx, new: NewRevision) -> Created<Revised> {
  if not new.kind.allows(new.retired_ids.size, new.successors.size) {
    fail api.refused(
      "kind",
      "a split is one species into several, a lump several into one, and a redescription one into one",
      code: "wrong_shape",
    )
  }

  turn = access.take_turn(edit tx, taxonomist.caller.id)
  id = row.required(tx.execute_one<Int>("""
    insert into {access.revisions_to_write(taxonomist, turn)}
      (kind, reference, taxonomist_id, retired_count, successor_count)
    values ({new.kind}, {new.reference}, {access.account_id(taxonomist.caller)},
      {new.retired_ids.size}, {new.successors.size})
    returning id
    """))

  // Retiring comes first, so that a successor can keep an old name.
  species_changes.retire(edit tx, taxonomist, turn, new.retired_ids, revision_id: id)
  var successor_ids = List<Int>()
  for successor in new.successors {
    successor_ids.push(
      species_changes.insert(edit tx, taxonomist, turn, successor, introduced_by: id)
    )
  }

  counts = reassign.apply(edit tx, turn, id)
  Created(Revised { id, successor_ids, reassigned: counts.firm, undecided: counts.undecided })
}
