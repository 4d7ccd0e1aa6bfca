// A field for a part number, which suggests parts from the catalog but takes any number.
import calls
import widgets/combobox
import ../../src/parts
import ./part_views { StandingBadge }

pub view PartField(label: Str, name: HtmlName) {
  var typed = ""
  live fresh = Server.parts.suggest(@typed)
  live found = calls.keep_previous(@fresh)

  <div class="part-field">
    <combobox.Combobox
      name={name}
      aria-label={label}
      placeholder="Part number"
      required
      text={@typed}
      options={@found.value else []}
      no_options=""
      on.input={@typed = value}
      on.pick={@typed = value.number}
      on.reset={@typed = ""}
    >
      view row(part) {
        <span class="suggestion">
          <span class="part-number">{part.number}</span>
          <small>{part.description}</small>
          if part.standing is not :current { <StandingBadge standing={part.standing}/> }
        </span>
      }
    </combobox.Combobox>
  </div>
}
