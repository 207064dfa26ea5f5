import ../parts/sliders { HarshnessSlider, TasteSlider }
import ../rules/people { Reviewer }
import ./desk

pub view Tempers() {
  <div class="tempers stack">
    <h3>"Change the committee"</h3>
    for reviewer in Reviewer.all {
      <HarshnessSlider
        reviewer={reviewer}
        harshness={desk.search.harshness[Int(reviewer)]}
        on.slide={desk.set_harshness(reviewer, value)}
      />
    }
    <TasteSlider taste={desk.search.taste} on.slide={desk.set_taste(value)}/>
  </div>
}
