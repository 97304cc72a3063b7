// A number of minutes, with a bar that compares it to the longest in its list.
pub view MinutesBar(minutes: Int, longest: Int) {
  <div class="minutes">
    <div class="track">
      <div class="bar" style.width="{minutes * 100 / max(1, longest)}%"></div>
    </div>
    <span>"{minutes} min"</span>
  </div>
}
