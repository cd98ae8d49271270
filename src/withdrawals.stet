// A taxonomist takes back a revision that was entered by mistake. As with a revision, that's one
// transaction, so nobody sees the old species list without its sightings.
import error
import json { Json }
import server/db { Tx }
import server/http
import server/row
import server/verbs { Verbs }
import ./access { Taxonomist, User }
import ./api { Explanation }
import ./reassign { Counts }
import ./revisions
import ./species_changes

pub fn add_routes(edit router: http.Router<User>) {
  router.with(
    http.Options { time_limit: revisions.time_limit, cpu: api.range_matching_cpu },
    slow => slow.change("POST /revisions/:id/withdrawal", withdraw),
  )
}

data NewWithdrawal is Json { reason: Explanation }

fn withdraw(taxonomist: Taxonomist, edit tx: Tx, id: Int, new: NewWithdrawal) -> Counts {
  // No revision can come to depend on this one between the check and the change.
  claim before check_withdrawable(_, _) { access.take_turn returned _ }
  claim before species_changes.restore(_, _, _, restoring, _) {
    restoring == id and check_withdrawable(id: restoring) returned _
  }

  turn = access.take_turn(edit tx, taxonomist.caller.id)
  check_withdrawable(edit tx, id)

  withdrawal_id = row.required(tx.execute_one<Int>("""
    insert into {access.withdrawals_to_write(taxonomist, turn)}
      (revision_id, restored_ids, reason, taxonomist_id)
    values ({id}, array(select species.id from {access.species()} where species.retired_by = {id} order by 1),
      {new.reason}, {access.account_id(taxonomist.caller)})
    returning id
    """))

  species_changes.restore(edit tx, taxonomist, turn, revision_id: id, withdrawal_id)
  reassign.take_back(edit tx, turn, revision_id: id)
}

fn check_withdrawable(edit tx: Tx, id: Int) {
  _ = error.found(tx.one<Int>("select id from {access.revisions()} where id = {id}"))
  if tx.one<Int>("select id from {access.withdrawals()} where revision_id = {id}") is not none {
    fail error.conflict("that revision has already been withdrawn", code: "already_withdrawn")
  }

  // A revision that has been withdrawn is no longer any species' `retired_by`.
  latest = tx.one<Int>("""
    select retired_by as dependent from {access.species()}
    where introduced_by = {id} and retired_by is not null
    union all
    select introduced_by from {access.species()}
    where introduced_by > {id} and withdrawn_by is null
      and name_key in (select name_key from {access.species()} where retired_by = {id})
    order by dependent desc limit 1
    """)
  if latest is some(dependent) {
    fail error.conflict(
      "revision {dependent} depends on that one, and still stands",
      code: "depended_on",
    )
  }
}
