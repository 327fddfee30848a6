// The strip along the foot of the field, where the flyer makes their own wind.
import ./field
import ./rules/runner { Pace }

pub view Footing() {
  <div class="footing">
    <div class="paces" role="group" aria-label="Pace">
      for pace in Pace.all {
        <button
          aria-pressed={field.pace == pace}
          disabled={not field.offered_paces.has(pace)}
          on.click={field.set_pace(pace)}
        >
          {pace.label}
        </button>
      }
    </div>
    <Breath/>
    <dl class="times">
      <div><dt>"Aloft"</dt><dd id="aloft">"{field.seconds_aloft} s"</dd></div>
      <div>
        <dt>"Best windless"</dt>
        <dd id="best">
          if field.best_windless is some(seconds) { "{seconds} s" } else { "–" }
        </dd>
      </div>
    </dl>
    <button class="by-hand" on.click={field.launch_by_hand()}>"Launch by hand"</button>
  </div>
}

view Breath() {
  <div class="breath" class.spent={field.is_out_of_breath}>
    <span role="status">
      if field.is_out_of_breath { "Out of breath" } else { "Breath" }
    </span>
    <span id="breath">"{field.breath}"</span>
    <progress aria-label="Breath" max="100" value={field.breath}></progress>
  </div>
}
