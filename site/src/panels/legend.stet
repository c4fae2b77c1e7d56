// The key to the map.
pub view Legend() {
  <div class="legend">
    <ul aria-label="Key">
      <li><i class="box"></i>"Remote switch"</li>
      <li><i class="box round"></i>"Needs a crew"</li>
      <li><i class="box hollow"></i>"Open"</li>
      <li><i class="diamond"></i>"Fault indicator"</li>
      <li><i class="dashes red"></i>"May be faulted"</li>
      <li><i class="dashes yellow"></i>"Crew at work"</li>
    </ul>
    <p>"Click any switch or line. Its color is that of its substation."</p>
  </div>
}
