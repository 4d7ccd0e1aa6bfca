// A maker's sheet of replacements, which an editor previews and then publishes.
import calls
import server/backend { User }
import ../share/values { max_sheet_rows, too_many_rows }
import ./access
import ./planning { Plan, Sheet }
import ./shown { ShownNotice }
import ./state { Parts, State }

// `descriptions` has each part that the plan names, and `overruled` each notice that it overrules.
// `lookalikes` has, for each part to enter, a few numbers that differ from it only in punctuation.
pub data Preview {
  plan: Plan,
  descriptions: Map<Text, Text>,
  overruled: Map<Int, ShownNotice>,
  lookalikes: Map<Text, List<Text>>,
}

export query preview(user: User, db: State, sheet: Sheet) -> Preview {
  access.check_editor(user.role)
  check_length(sheet)
  plan = planning.plan_for(db.parts, sheet)
  overruled = plan.notices
    .filter_map(it => it.overrules)
    .map(id => shown.notice(db, id, db.notices.get(id) else panic("a notice is never removed")))

  Preview {
    descriptions: descriptions(db.parts, plan),
    overruled: Map.of(overruled, it => (it.id, copy it)),
    lookalikes: lookalikes(db.parts, plan),
    plan,
  }
}

fn check_length(sheet: Sheet) {
  if sheet.rows.size > max_sheet_rows { fail calls.invalid(too_many_rows) }
}

fn descriptions(parts: Parts, plan: Plan) -> Map<Text, Text> {
  var found = Map.of(plan.entries, it => (copy it.number, Text(it.description)))
  replacements = plan.notices.flat_map(it => it.status.replacements().map(new => copy new.number))
  numbers = plan.notices.map(it => copy it.number) + plan.passed_over.map(it => copy it.number)
  for number in numbers + replacements {
    if not found.has(number) { found[number] = shown.description(parts, number) }
  }

  found
}

fn lookalikes(parts: Parts, plan: Plan) -> Map<Text, List<Text>> {
  Map.of(plan.entries, it => (copy it.number, shown.lookalikes(parts, it.number)))
}
