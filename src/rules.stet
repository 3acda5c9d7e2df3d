// The routes by which engineers edit what each panel may not route.
import error
import json { Json }
import sql { Row }
import server/db { Tx }
import server/http { Created }
import server/row
import server/row_ids { Id }
import server/verbs { Verbs }
import ./access { Engineer, Rules }
import ./api { Name, NoQuery }
import ./conditions
import ./engineer_calls
import ./panels

pub fn add_routes(edit router: http.Router<Text>) {
  engineer_calls.add_edit_route(edit router, "POST /panels/:panel_id/rules", add_rule)
  router.query("GET /panels/:panel_id/rules", list_rules)
  engineer_calls.add_edit_route(edit router, "PUT /panels/:panel_id/rules/:id", replace_rule)
  engineer_calls.add_edit_route(edit router, "DELETE /panels/:panel_id/rules/:id", remove_rule)
}

// Every rule is tested on every crosspoint of a salvo, so these bound that work.
const max_rules_per_panel = 100
type ConditionText = Text where it.char_count() <= 1_000

data RuleForm is Json { name: Name, forbids: ConditionText }
data RuleView is Json, Row { id: Id<Rules>, name: Text, forbids: Text }

fn RuleForm.check_condition(self) {
  _ = conditions.parse(@forbids) catch e { fail error.with_field(e, "forbids") }
}

fn add_rule(engineer: Engineer, edit tx: Tx, panel_id: Int, form: RuleForm) -> Created<RuleView> {
  form.check_condition()
  rules = engineer.lock_rules(edit tx, panel_id)
  if tx.all<Int>("select id from {rules}").size >= max_rules_per_panel {
    fail error.conflict("a panel can have {max_rules_per_panel} rules", code: "too_many_rules")
  }

  Created(row.required(tx.execute_one<RuleView>("""
    insert into {rules} (panel_id, name, forbids)
    values ({panel_id}, {form.name}, {form.forbids}) returning *
    """)))
}

data RuleList is Json { items: List<RuleView> }

fn list_rules(engineer: Engineer, edit tx: Tx, panel_id: Int, _: NoQuery) -> RuleList {
  panels.check_exists(engineer, edit tx, panel_id)
  RuleList {
    items: tx.all<RuleView>(
      "select * from {engineer.rules()} where panel_id = {panel_id} order by id"
    ),
  }
}

fn replace_rule(
  engineer: Engineer,
  edit tx: Tx,
  panel_id: Int,
  id: Int,
  form: RuleForm,
) -> RuleView {
  form.check_condition()
  rules = engineer.lock_rules(edit tx, panel_id)
  error.found(tx.execute_one<RuleView>("""
    update {rules} set name = {form.name}, forbids = {form.forbids} where id = {id} returning *
    """))
}

fn remove_rule(engineer: Engineer, edit tx: Tx, panel_id: Int, id: Int) {
  rules = engineer.lock_rules(edit tx, panel_id)
  tx.must_change("delete from {rules} where id = {id}")
}
