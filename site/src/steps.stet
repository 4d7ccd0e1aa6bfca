// The substitutions that lead from one line to current parts.
import locale
import ../../src/explaining { ShownLine, ShownStep }
import ./part_views { Pieces, PiecesTogether }

pub view Steps(line: ShownLine) {
  if not line.steps.is_empty() {
    <ol class="steps" aria-label="Steps from {line.asked.number}">
      for i, step in line.steps key i { <Step step={step}/> }
    </ol>
  }
}

view Step(step: ShownStep) {
  <li class.dead-end={step.gives.is_empty()}>
    <p class="substitution">
      <Pieces amount={step.takes}/>
      <span class="arrow">" → "</span>
      if step.gives.is_empty() {
        <strong class="danger">"nothing replaces it"</strong>
      } else {
        <PiecesTogether amounts={step.gives}/>
      }
    </p>
    <p class="why">
      "{step.reason} "
      <small>"Notice {step.notice_id}, {locale.moment_date(step.at)}"</small>
    </p>
  </li>
}
