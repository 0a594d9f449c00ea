// The words and figures that lie over the picture.
import ./diary_panel { DiaryPanel }
import ./finder { Finder }
import ./report { Report, season_name }

pub view Readout(now: Report, on.follow: Int) {
  <div class="panel title">
    <h1>"The Town That Shares Legs"</h1>
    <p class="story">{now.story()}</p>
  </div>
  <div class="panel figures">
    <p>
      <span>"Year {now.year} · {season_name(now.season)}"</span>
      <span>"River {now.water} m"</span>
      <span>"Legs {now.legs.with_commas()}"</span>
    </p>
    <div class="timber" aria-hidden="true">
      <i class="standing" style.flex-grow={now.standing}></i>
      <i class="carried" style.flex-grow={now.carried}></i>
      <i class="spare" style.flex-grow={now.spare}></i>
    </div>
    <p>
      <span class="standing">"{now.standing.with_commas()} poles up"</span>
      <span class="carried">"{now.carried.with_commas()} carried"</span>
      <span class="spare">"{now.spare.with_commas()} spare"</span>
    </p>
  </div>
  <div class="household">
    <Finder on.find={on.follow(value)}/>
    if now.diary is some(diary) {
      <DiaryPanel
        house={diary.house}
        entries={diary.entries}
        keeping={diary.keeping}
        on.follow={on.follow(value)}
      />
    }
  </div>
  if now.caption() is some(caption) { <p class="caption panel">{caption}</p> }
  <p class="hint panel" class.is-covered={now.caption() is not none}>
    "Drag the river up or down. Scroll or pinch to zoom. Tap a house to follow it."
  </p>
}
