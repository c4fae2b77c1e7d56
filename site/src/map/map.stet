// The town at night.
import extra/zoomable { Zoomable }
import ../rules/town { Section, Switch, districts }
import ./geometry
import ./lines { Houses, SwitchMark, Wires }
import ./markers { LowerMarkers, UpperMarkers }
import ./scenery { Scenery }
import ./weather { Weather }

pub view TownMap() {
  <div class="map">
    <Zoomable label="Map of Wickhaven" fills={true} most={4.0}>
      <svg viewBox="0 0 {geometry.width} {geometry.height}">
        <defs>
          <radialGradient id="lamplight">
            <stop offset="0" stop-color="#ffb84d" stop-opacity="0.26"/>
            <stop offset="1" stop-color="#ffb84d" stop-opacity="0"/>
          </radialGradient>
        </defs>
        <Scenery/>
        for section in districts { <Houses section={section}/> }
        for section in Section.all { <Wires section={section}/> }
        <LowerMarkers/>
        for switch in Switch.all { <SwitchMark switch={switch}/> }
        <UpperMarkers/>
      </svg>
    </Zoomable>
    <Weather/>
  </div>
}
