// The river's slider, and buttons for the commonest commands.
import icons { Icon }
import ../report { Report }
import ./commands { Action }
import ./river_slider { RiverSlider }
import ./wishes

pub view Toolbar(report: Report) {
  <div class="toolbar panel">
    <RiverSlider level={wishes.level else report.goal}/>
    <Tool does={:seasons} is_on={report.season != :by_hand}>
      <Icon name={icons.cloud_sun_rain}/>
    </Tool>
    <Tool does={:pause} is_on={commands.is_paused}><Icon name={icons.pause}/></Tool>
    <Tool does={:hurry} is_on={commands.is_hurrying}><Icon name={icons.fast_forward}/></Tool>
    <Tool does={:visit}><Icon name={icons.house}/></Tool>
    <Tool does={:pull_back}><Icon name={icons.maximize}/></Tool>
  </div>
}

view Tool(does: Action, is_on: Bool? = none, children: view()) {
  command = commands.command_for(does) else return

  <button
    class="icon ghost"
    aria-label={command.label}
    aria-pressed={is_on}
    data-tip={command.label}
    data-tip-keys={command.keys}
    on.click={commands.perform(does)}
  >
    children()
  </button>
}
