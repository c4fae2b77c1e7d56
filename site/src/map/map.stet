// The town at night.
import extra/zoomable { Zoomable }
import ../draft
import ../rules/town { Section, Switch, districts }
import ../words
import ./geometry
import ./lines { Houses, SwitchMark, Wires }
import ./markers { LowerMarkers, UpperMarkers }
import ./scenery { Scenery }
import ./weather { Weather }

pub view TownMap() {
  <div id="map" class="map" tabindex="-1">
    <Zoomable label="Map of Wickhaven" fills={true} most={4.0}>
      <svg viewBox="0 0 {geometry.width} {geometry.height}">
        <defs>
          <radialGradient id="lamplight">
            <stop offset="0" stop-color="#ffb84d" stop-opacity="0.26"/>
            <stop offset="1" stop-color="#ffb84d" stop-opacity="0"/>
          </radialGradient>
        </defs>
        <Scenery/>
        for section in districts { <Houses section={section}/> }
        for section in Section.all { <Wires section={section}/> }
        <LowerMarkers/>
        for switch in Switch.all { <SwitchMark switch={switch}/> }
        <UpperMarkers/>
      </svg>
    </Zoomable>
    <Weather/>
    if draft.previewed_step is some(index) { <PreviewFrame index={index}/> }
  </div>
}

view PreviewFrame(index: Int) {
  row = draft.rows.get(index) else return

  <div class="preview">
    <div class="banner">
      <p role="status"><b>"Preview"</b>" after step {index + 1}, {words.command(row.step)}"</p>
      <button class="small" on.click={draft.end_preview()}>"Back to now"</button>
    </div>
  </div>
}
