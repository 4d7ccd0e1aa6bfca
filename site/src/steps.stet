// The substitutions that lead from one line to current parts.
import locale
import ../../src/explaining { ShownLine, ShownStep, Why }
import ./part_views { LinkedPieces, PiecesTogether }

pub view Steps(line: ShownLine, whys: Map<Int, Why>) {
  if not line.steps.is_empty() {
    <ol class="steps" aria-label="Steps from {line.asked.number}">
      for i, step in line.steps key i { <Step step={step} why={whys[step.notice_id]}/> }
    </ol>
  }
}

view Step(step: ShownStep, why: Why) {
  <li class.dead-end={step.gives.is_empty()}>
    <p class="substitution">
      <LinkedPieces amount={step.takes}/>
      <span class="arrow">" → "</span>
      if step.gives.is_empty() {
        <strong class="danger">"nothing replaces it"</strong>
      } else {
        <PiecesTogether amounts={step.gives}/>
      }
    </p>
    <p class="why">
      "{why.reason} "
      <small>"Notice {step.notice_id}, {locale.moment_date(why.at)}"</small>
    </p>
  </li>
}
