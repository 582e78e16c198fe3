// Proves that the rules of every change keep a table from the harms that people would mind. Nothing
// calls this code. A table starts empty, so what each change keeps true is always true.
import server/saved_state { Tx }
import ./contest_rules
import ./meal { Meal }

spec fn follows_rules(before: Meal, after: Meal, tx: Tx) -> Bool {
  contest_rules.has_fair_line(before, after, tx)
    and contest_rules.has_fair_bids(before, after, tx)
    and contest_rules.keeps_terms_under_bids(before, after)
    and contest_rules.moves_forward(before, after)
}

spec fn is_ahead(line: [Text], first: Str, second: Str) -> Bool {
  any i, id in line {
    id == first and any j in i + 1..line.size { line[j] == second }
  }
}

pub proof fn nobody_has_two_places(before: Meal, after: Meal, tx: Tx) {
  require follows_rules(before, after, tx), before.line().all_distinct(id => id)
  claim after.line().all_distinct(id => id)
}

// If `later` is ahead of someone who was already in the line, then they were ahead before.
pub proof fn nobody_is_passed(before: Meal, after: Meal, tx: Tx, earlier: Text, later: Text) {
  require follows_rules(before, after, tx), before.line().has(earlier)
  require is_ahead(after.line(), later, earlier)
  claim is_ahead(before.line(), later, earlier)
}

pub proof fn nobody_is_sent_back_to_wait(before: Meal, after: Meal, tx: Tx, id: Text) {
  require follows_rules(before, after, tx), before.seated().has(id), after.line().has(id)
  claim after.seated().has(id)
}

pub proof fn the_cook_has_no_place(before: Meal, after: Meal, tx: Tx, id: Text) {
  require follows_rules(before, after, tx), not (before.is_cooked_by(id) and before.line().has(id))
  claim not (after.is_cooked_by(id) and after.line().has(id))
}

// So those who may vote are those who were seated when the cost was entered.
pub proof fn a_closed_table_never_changes(before: Meal, after: Meal, tx: Tx) {
  require follows_rules(before, after, tx)
  require contest_rules.is_sound(before),
    after.stage is :voting(_) | :settled(_) or before.stage is :called_off(_)
  claim after.table == before.table and after.seated() == before.seated()
}
