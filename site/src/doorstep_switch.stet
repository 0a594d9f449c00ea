// The switch by which a house keeps its doorstep, and the promise beside it.
import ./controls/wishes
import ./rules/street { Keeping }

pub view DoorstepSwitch(house: Int, keeping: Keeping) {
  is_on = wishes.switch_of(house) else (keeping != :off)

  <div class="keeping">
    <label>
      <input
        type="checkbox"
        role="switch"
        aria-describedby="promise"
        checked={is_on}
        on.change={wishes.make(:keep_doorstep(house, checked))}
      />
      "Keep its doorstep"
    </label>
    <p id="promise" role="status">
      if is_on { {sentence_for(keeping)} }
    </p>
  </div>
}

table sentence_for(keeping: Keeping) -> Str {
  :off      => ""
  :promised => "The house will come back to its doorstep."
  :too_late => "Too late for this flood. The wish holds from the next."
}
