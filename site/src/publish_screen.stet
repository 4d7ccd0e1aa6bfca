// Where an editor writes a notice for one part.
import calls
import icons { Icon }
import router
import widgets/toasts
import ../../share/values { max_replacements }
import ../../src/account
import ../../src/notices { Verdict }
import ../../src/parts { OpenPart }
import ./layout { Shell }
import ./notice_card { NoticeCard }
import ./part_address { from_segment, part_address }
import ./part_field { PartField }

view PublishScreen(segment: Text) at "/parts/{segment}/notice" in Shell {
  live me = await Server.account.me()
  live part = await Server.parts.open(from_segment(segment))

  <title>"Notice for {@part.number}"</title>
  <header>
    <hgroup>
      <h1>"Notice for " <span class="part-number">{@part.number}</span></h1>
      <p>{@part.details.description}</p>
    </hgroup>
  </header>
  <div class="columns">
    <section>
      if @me.may_edit_catalog {
        <NoticeForm part={@part}/>
      } else {
        <p class="alert">"Only an editor can publish a notice."</p>
      }
    </section>
    <section>
      <h2>"In force now"</h2>
      if @part.notices.first() is some(latest) {
        <NoticeCard notice={latest}/>
        <p class="muted">"Yours will take its place, and this one will stay on record."</p>
      } else {
        <p class="muted">"No notice has been published for this part."</p>
      }
    </section>
  </div>
}

table verdict_label(verdict: Verdict) -> Str {
  :replaced     => "Other parts replace it"
  :discontinued => "Nothing replaces it"
  :current      => "It's current again"
}

view NoticeForm(part: OpenPart) {
  live decision = calls.deciding_on(part.notices.first()?.id)
  var verdict = Verdict.replaced

  <form
    key={part.number}
    on.submit={
      id = await Server.notices.publish(part.number, @decision.seen, form)
      toasts.show("Notice {id} is published.", kind: :success)
      router.replace(part_address(part.number))
    }
  >
    <fieldset>
      <legend>"What has become of it?"</legend>
      for choice in Verdict.all if choice is not :current or part.standing is not :current {
        <label>
          <input
            type="radio"
            name="verdict"
            value={choice.name}
            checked={@verdict == choice}
            on.change={@verdict = choice}
          />
          {verdict_label(choice)}
        </label>
      }
    </fieldset>
    <ReplacementRows old_number={part.number} is_in_use={@verdict is :replaced}/>
    <label>
      "Reason"
      <textarea name="reason" required></textarea>
    </label>
    <p class="muted">
      "Buyers' lists follow a notice at once. It can't be edited afterward, but a newer one can take its place."
    </p>
    <footer>
      <button type="button" on.click={router.push(part_address(part.number))}>"Cancel"</button>
      <button class="primary">"Publish"</button>
    </footer>
  </form>
}

// Rows that aren't in use keep what was typed, but aren't shown or sent.
view ReplacementRows(old_number: Str, is_in_use: Bool) {
  var rows: List<Int> = [0]
  var last_row = 0

  <fieldset hidden={not is_in_use} disabled={not is_in_use}>
    <legend>"For each {old_number}, order all of these"</legend>
    for i, row in @rows key row {
      <div class="amount-fields">
        <div>
          <input
            name="replacements[{row}].quantity"
            aria-label="Quantity of replacement {i + 1}"
            inputmode="numeric"
            value="1"
            required
          />
        </div>
        <span aria-hidden="true">"×"</span>
        <PartField label="Replacement {i + 1}" name="replacements[{row}].number"/>
        <button
          type="button"
          class="ghost icon"
          aria-label="Remove replacement {i + 1}"
          disabled={@rows.size == 1}
          on.click={@rows.retain(it => it != row)}
        >
          <Icon name={icons.x}/>
        </button>
      </div>
    }
    <div>
      <button
        type="button"
        class="small"
        disabled={@rows.size >= max_replacements}
        on.click={
          @last_row += 1
          @rows.push(@last_row)
        }
      >
        <Icon name={icons.plus}/>"Add another part"
      </button>
    </div>
  </fieldset>
}
